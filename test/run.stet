// Tries the built server, for what a simulation can't show: real sockets, files and speed.
import exec
import json { Json }
import settings
import time
import unix
import web

data Login is Json { name: Text, password: Text }
data Joined is Json { token: Text }
data Made is Json { id: Text }
pub data Page<T> { items: List<T>, total: Int }
pub Page<T: Json> is Json
data Customer is Json { id: Int, email: Text, signup: Text }
data Order is Json { id: Int, customer_id: Int, placed: Text }

pub const example: [u8] = embed "../examples/shop.json"

pub fn ensure(holds: Bool, what: Str) {
  if not holds { panic("this doesn't hold: {what}") }
}

// Starts the server, and waits until it says that it's ready.
pub fn start() -> exec.Child {
  program = settings.program("PROGRAM") else panic("PROGRAM isn't set")
  options = exec.Start { output: :pipe, error: :inherit, overrides: exec.any_environment() }
  :started(server) = exec.start(program, options) else panic("the server didn't start")
  if Exec.stream(server, :output)?.next() is none { panic("the server didn't start") }
  server
}

pub fn create_overlay(api: web.Client, definition: Str) -> Text {
  create_overlay_on(api, api.post_json<Made>("/datasets", definition).id)
}

fn create_overlay_on(api: web.Client, dataset: Str) -> Text {
  api.post_json<Made>(
    "/overlays",
    json.object().put("dataset", dataset).put("name", "a").finish(),
  ).id
}

fn read_a_million_customers(api: web.Client, overlay: Str) {
  var emails = Set<Text>()
  for offset in 0..1_000_000 by 200 {
    page = api.get_json<Page<Customer>>(
      "/overlays/{overlay}/records/customers?limit=200&offset={offset}"
    )
    for customer in page.items { emails.add(customer.email) }
  }

  ensure(emails.size == 1_000_000, "no email repeats")
}

fn follow_orders_to_their_customers(api: web.Client, overlay: Str) {
  for id in 1..=4_500_000 by 9_000 {
    order = api.get_json<Order>("/overlays/{overlay}/records/orders/{id}")
    customer = api.get_json<Customer>("/overlays/{overlay}/records/customers/{order.customer_id}")
    listed = api.get_json<Page<Order>>("/overlays/{overlay}/records/customers/{customer.id}/orders")
    ensure(listed.items.has(order) and listed.total <= 9, "its customer lists it among at most 9")
    ensure(order.placed > customer.signup, "it's dated after the signup")
  }
}

fn reset(api: web.Client, record: Url) -> List<u8> {
  api.request("{record}/reset", web.Request { method: "POST" }).body
}

// Each of these records has 100,000 bytes of text, so 200 edits fill the quota.
fn reset_when_the_text_quota_is_full(api: web.Client, list: Url) {
  save = web.Request { method: "PATCH", body: :json("\{}") }
  generated = api.request("{list}/1", web.Request {}).body
  for id in 1..=200 { _ = api.request("{list}/{id}", save) }
  ensure(api.send("{list}/201", save).status() == 409, "the quota is full")
  ensure(reset(api, "{list}/1") == generated, "the largest record can be reset")
  ensure(api.send("{list}/201", save).status() == 200, "that makes room for another")
  ensure(api.send("{list}/202", save).status() == 409, "and for no more")
}

// The most records, with the most fields, each of the longest text. JSON may take up to six bytes
// to write the character that fills it.
fn use_the_largest_records(api: web.Client, filler: Str) {
  pattern = filler.repeat(901) + `{digit*99}`
  fields = List.filled_by(100, i => {
    field = json.object().put("name", "f{i}").put("kind", "text")
    field.put("pattern", if i == 0 { pattern[..] } else { `{@f0}` }).finish()
  })

  record_type =
    json.object().put("name", "t").put("count", 1_000_000_000_000).raw_list("fields", fields)
  overlay = create_overlay(
    api,
    json.object().put("seed", 1).raw_list("types", [record_type.finish()]).finish(),
  )
  page = api.request("/overlays/{overlay}/records/t?offset=999999999800&limit=200", web.Request {
    max_body: 130_000_000,
  })

  ensure(page.body.size > 20_000_000, "the page is whole")

  var record = json.object()
  for i in 0..100 { record = record.put("f{i}", "\u{1}".repeat(1000)) }
  added = api.post_json<json.RawJson>("/overlays/{overlay}/records/t", record.finish())
  ensure(added.text().size > 600_000, "the largest record can be added")

  _ = api.request("/overlays/{overlay}/reset", web.Request { method: "POST" })
  reset_when_the_text_quota_is_full(api, "/overlays/{overlay}/records/t")
  _ = api.request("/overlays/{overlay}", web.Request { method: "DELETE" })
}

// A page of these is 120 MB, since JSON takes six bytes to write each character.
fn read_the_largest_page_by_each_route(api: web.Client) {
  texts = List.filled_by(99, i => {
    field = json.object().put("name", "f{i}").put("kind", "text")
    field.put("pattern", if i == 0 { "\u{1}".repeat(1000) } else { `{@f0}` }).finish()
  })

  types = [copy first_type, type_json("t", [parent_field("t0", 200)] + texts)]
  dataset = api.post_json<Made>("/datasets", definition_json(types)).id
  overlay = create_overlay_on(api, dataset)
  lists: List<Url> = [
    "/datasets/{dataset}/records/t?limit=200",
    "/datasets/{dataset}/records/t0/1/t?limit=200",
    "/overlays/{overlay}/records/t?limit=200",
    "/overlays/{overlay}/records/t0/1/t?limit=200",
  ]

  for list in lists {
    body = api.request(list, web.Request { max_body: 130_000_000 }).body
    page = json.decode<Page<json.RawJson>>(body)
    ensure(page.total == 200 and page.items.size == 200, "the page has every record")
    ensure(page.items.all(item => item.text().size > 99 * 6000), "each record is whole")
  }
}

fn day(number: Int) -> Text { "{time.Date.from_day_number(number)}" }

fn parent_field(type_name: Str, children: Int) -> Text {
  field = json.object().put("name", "up").put("kind", "parent").put("type", type_name)
  field.put("min", children).put("max", children).finish()
}

fn date_after(name: Str, anchor: Str, last_day: Int) -> Text {
  field = json.object().put("name", name).put("kind", "date")
  field.put("after", anchor).put("to", day(last_day)).finish()
}

fn type_json(name: Str, fields: [Text]) -> Text {
  json.object().put("name", name).raw_list("fields", fields).finish()
}

fn definition_json(types: [Text]) -> Text {
  json.object().put("seed", 1).raw_list("types", types).finish()
}

const first_type = `
  {"name": "t0", "count": 1, "fields": [
    {"name": "d0", "kind": "date", "from": "1970-01-01", "to": "1970-04-11"}
  ]}
  `

// The parent whose date is edited has this many ancestors, and each of their dates follows the one
// above. It has 10,000 children of each type, and each child has dates that follow the parent's.
pub data Family { ancestors: Int, child_types: Size, dates_each: Size }

const large_families: List<Family> = [
  Family { ancestors: 1, child_types: 2, dates_each: 99 },
  Family { ancestors: 1, child_types: 20, dates_each: 10 },
  Family { ancestors: 30, child_types: 5, dates_each: 30 },
  Family { ancestors: 98, child_types: 1, dates_each: 99 },
]

// The parent's date may be as late as this.
fn Family.last_day(self) -> Int { 1000 * @ancestors }

pub fn Family.definition(self) -> Text {
  var types: List<Text> = [first_type]
  for level in 1..=@ancestors {
    fields = [parent_field("t{level - 1}", 1), date_after("d0", "up.d0", 1000 * level)]
    types.push(type_json("t{level}", fields))
  }

  dates = List.filled_by(@dates_each, i => date_after("d{i}", "up.d0", @last_day() + 100))
  fields = [parent_field("t{@ancestors}", 10_000)] + dates
  definition_json(types + List.filled_by(@child_types, i => type_json("c{i}", fields)))
}

data Dated is Json { d0: time.Date }

fn set_date(api: web.Client, record: Url, number: Int) -> web.SendResult {
  api.send(record, web.Request {
    method: "PATCH",
    body: :json(json.object().put("d0", day(number)).finish()),
  })
}

// However a family is shaped, an edit or a reset of the parent's date is judged by the dates alone.
fn edit_the_parents_date(api: web.Client, family: Family) {
  overlay = create_overlay(api, family.definition())
  above = api.get_json<Dated>("/overlays/{overlay}/records/t{family.ancestors - 1}/1")
  parent: Url = "/overlays/{overlay}/records/t{family.ancestors}/1"
  earliest = above.d0.day_number() + 1
  generated = api.get_json<Dated>(parent)
  ensure(generated.d0.day_number() > earliest, "the date can be moved earlier")
  ensure(set_date(api, parent, earliest).status() == 200, "that suits every child of {family}")
  ensure(set_date(api, parent, family.last_day()).status() == 409, "the last day doesn't")
  ensure(json.decode<Dated>(reset(api, parent)) == generated, "a reset moves it back")
  _ = api.request("/overlays/{overlay}", web.Request { method: "DELETE" })
}

data Identified is Json { id: Int }

// This waits for as long as the server may take. Without --thorough it's a development build, which
// needs about four times as long for a query.
pub fn ensure_answer(api: web.Client, list: Url, ids: [Int], total: Int) {
  page = json.decode<Page<Identified>>(api.request(list, web.Request { timeout: 1m }).body)
  ensure(page.items.map(it => it.id) == ids and page.total == total, "it gives {ids} of {total}")
}

fn query_the_whole_shop(api: web.Client, overlay: Str) {
  customers: Url = "/overlays/{overlay}/records/customers"
  orders: Url = "/overlays/{overlay}/records/orders"
  ensure_answer(api, "{customers}?email.has=ANDERS.LOPEZ&limit=3", [7, 18294, 30608], 78)
  ensure_answer(api, "{customers}?sort=email&offset=500000&limit=2", [669494, 941668], 1_000_000)
  ensure_answer(api, "{orders}?sort=-placed&limit=2", [120, 1559], 4_500_000)
  ensure_answer(api, "{orders}?sort=-placed&limit=2&offset=2000000", [3084971, 3088304], 4_500_000)
  ensure_answer(
    api,
    "{orders}?quantity=5&placed.max=2020-12-31&sort=-placed,shipped&limit=3",
    [437688, 1125392, 1581840],
    11608,
  )
}

fn time_to_answer(api: web.Client, list: Url) -> Duration {
  began = Clock.monotonic()
  _ = api.request(list, web.Request { timeout: 1m })
  Clock.monotonic() - began
}

// Working a field out twice takes twice as long. A busy machine may upset any one try.
pub fn ensure_as_quick(api: web.Client, list: Url, yardstick: Url) {
  for _ in 0..5 {
    if time_to_answer(api, list) < time_to_answer(api, yardstick) * 3 / 2 { return }
  }

  ensure(false, "{Str(list)} takes about as long as {Str(yardstick)}")
}

fn bound_the_shops_dates_and_sort_by_them(api: web.Client, overlay: Str) {
  sorted: Url = "/overlays/{overlay}/records/orders?sort=-shipped&limit=2"
  bounded: Url = "{sorted}&shipped.min=2022-01-01&shipped.max=2026-12-31"
  ensure_answer(api, bounded, [4507, 13616], 4_260_982)
  ensure_as_quick(api, bounded, sorted)
}

// Nearly all the time goes on `d0`, which takes a walk through 9 ancestors. So however a query
// bounds it and sorts by it, it should take as long as working out each record's once.
fn bound_and_sort_a_slow_date_in_every_way(api: web.Client) {
  chain = Family { ancestors: 8, child_types: 1, dates_each: 1 }.definition()
  ties = `{"name":"same","kind":"number","min":0,"max":0},{"name":"up"`
  overlay =
    create_overlay(api, chain.replace(`"count":1,`, `"count":3,`).replace(`{"name":"up"`, ties))
  list: Url = "/overlays/{overlay}/records/c0?limit=2"
  bounded_lists: List<Url> = [
    "{list}&d0.min=1970-01-01",
    "{list}&d0.max=2000-01-01",
    "{list}&d0.min=1970-01-01&d0.max=2000-01-01",
    "{list}&d0.max=2000-01-01&same=0&d0.min=1970-01-01",
  ]

  for bounded in bounded_lists {
    for order in ["d0", "-d0,id", "same,-d0", "id"] {
      ensure_as_quick(api, "{bounded}&sort={order}", "{list}&sort=d0")
    }
  }

  _ = api.request("/overlays/{overlay}", web.Request { method: "DELETE" })
}

// Its sort keys come to 5 GB, and all but the added record's tie.
fn sort_the_longest_list_by_the_longest_text(api: web.Client) {
  field = json.object().put("name", "f").put("kind", "text").put("pattern", "x".repeat(1000))
  record_type =
    json.object().put("name", "t").put("count", 5_000_000).raw_list("fields", [field.finish()])
  overlay = create_overlay(api, definition_json([record_type.finish()]))
  list: Url = "/overlays/{overlay}/records/t"
  _ = api.post_json<Identified>(list, `{"f":"y"}`)
  ensure_answer(api, "{list}?sort=-f&offset=2500000&limit=2", [2_500_000, 2_500_001], 5_000_001)
  _ = api.request("/overlays/{overlay}", web.Request { method: "DELETE" })
}

// The sort keeps each date that the filter worked out, and this page splits them most unevenly.
fn bound_and_sort_the_longest_list(api: web.Client) {
  overlay = create_overlay(api, `
    {"seed": 1, "types": [{"name": "t", "count": 5000000, "fields": [
      {"name": "a", "kind": "date", "from": "2020-01-01", "to": "2025-01-01"},
      {"name": "d", "kind": "date", "after": "a", "to": "2026-01-01"}
    ]}]}
    `)

  sorted: Url = "/overlays/{overlay}/records/t?sort=d&offset=4400000&limit=2"
  ids = api.get_json<Page<Identified>>(sorted).items.map(it => it.id)
  ensure_answer(api, "{sorted}&d.min=2020-01-01", ids, 5_000_000)
  _ = api.request("/overlays/{overlay}", web.Request { method: "DELETE" })
}

// Makes as many changes as a member may have, in one request, and returns the overlay's id.
fn make_the_most_changes(api: web.Client) -> Text {
  overlay = create_overlay(api, `
    {"seed": 1, "types": [
      {"name": "shops", "count": 3, "fields": []},
      {"name": "sales", "fields": [
        {"name": "shop", "kind": "parent", "type": "shops", "min": 9999, "max": 9999}
      ]}
    ]}
    `)

  _ = api.request("/overlays/{overlay}/records/shops/2?cascade=true", web.Request {
    method: "DELETE",
  })

  overlay
}

fn count_sales(api: web.Client, overlay: Str) -> Int {
  api.get_json<Page<json.RawJson>>("/overlays/{overlay}/records/sales?limit=200").total
}

// Returns a client that's signed in as a new member.
pub fn join() -> web.Client {
  url = settings.url("URL") else panic("URL isn't set")
  var api = web.Client { site: web.site(url) }
  login = Login { name: "ann", password: "a long password" }
  token = api.post_json<Joined>("/join", json.encode(login)).token
  api.auth = web.bearer_from_secret(copy token, url)
  api
}

fn main() {
  var server = start()
  api = join()
  shop = create_overlay(api, example.utf8() else panic("the example is text"))
  read_a_million_customers(api, shop)
  follow_orders_to_their_customers(api, shop)
  for filler in ["x", "\u{1}"] { use_the_largest_records(api, filler) }
  read_the_largest_page_by_each_route(api)
  for family in large_families { edit_the_parents_date(api, family) }
  bound_and_sort_a_slow_date_in_every_way(api)
  query_the_whole_shop(api, shop)
  bound_the_shops_dates_and_sort_by_them(api, shop)
  sort_the_longest_list_by_the_longest_text(api)
  bound_and_sort_the_longest_list(api)

  changed = make_the_most_changes(api)
  shop_2: Url = "/overlays/{changed}/records/shops/2"
  ensure(reset(api, shop_2) == `{"id":2}`.bytes, "one of the most changes can be reset")
  _ = exec.stop(server, :kill, 0s)
  server = start()
  ensure(count_sales(api, changed) == 2 * 9999, "the changes survive a kill")
  ensure(api.send(shop_2, web.Request {}).status() == 200, "so does the reset")
  _ = api.request("/overlays/{changed}/reset", web.Request { method: "POST" })
  ensure(count_sales(api, changed) == 3 * 9999, "a reset undoes them")

  // On Windows, :term is a kill.
  stopped = exec.stop(server, :term, 10s)
  if stopped is not :exited(0) and Process.system() is not :windows {
    panic("the server didn't stop cleanly")
  }
}
