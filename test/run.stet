// Tries the built server, for what a simulation can't show: real sockets, files and speed.
import exec
import json { Json }
import time
import unix
import web
import ./built_server {
  Identified, Page, create_dataset, create_overlay, create_overlay_on, ensure, ensure_answer,
  ensure_as_quick, reset_overlay, with_overlay,
}
import ./definitions {
  Chain, always_zero, child_type, counted_type, date_after, date_between, day, definition, texts,
}

data Customer is Json { id: Int, email: Text, signup: Text }
data Order is Json { id: Int, customer_id: Int, placed: Text }

fn read_a_million_customers(api: web.Client, overlay: Str) {
  var emails = Set<Text>()
  for offset in 0..1_000_000 by 200 {
    page = api.get_json<Page<Customer>>(
      "/overlays/{overlay}/records/customers?limit=200&offset={offset}"
    )
    for customer in page.items { emails.add(customer.email) }
  }

  ensure(emails.size == 1_000_000, "no email repeats")
}

fn follow_orders_to_their_customers(api: web.Client, overlay: Str) {
  for id in 1..=4_500_000 by 9_000 {
    order = api.get_json<Order>("/overlays/{overlay}/records/orders/{id}")
    customer = api.get_json<Customer>("/overlays/{overlay}/records/customers/{order.customer_id}")
    listed = api.get_json<Page<Order>>("/overlays/{overlay}/records/customers/{customer.id}/orders")
    ensure(listed.items.has(order) and listed.total <= 9, "its customer lists it among at most 9")
    ensure(order.placed > customer.signup, "it's dated after the signup")
  }
}

fn reset(api: web.Client, record: Url) -> List<u8> {
  api.request("{record}/reset", web.Request { method: "POST" }).body
}

// Each of these records has 100,000 bytes of text, so 200 edits fill the quota.
fn reset_when_the_text_quota_is_full(api: web.Client, list: Url) {
  save = web.Request { method: "PATCH", body: :json("\{}") }
  generated = api.request("{list}/1", web.Request {}).body
  for id in 1..=200 { _ = api.request("{list}/{id}", save) }
  ensure(api.send("{list}/201", save).status() == 409, "the quota is full")
  ensure(reset(api, "{list}/1") == generated, "the largest record can be reset")
  ensure(api.send("{list}/201", save).status() == 200, "that makes room for another")
  ensure(api.send("{list}/202", save).status() == 409, "and for no more")
}

// The most records, with the most fields, each of the longest text. JSON may take up to six bytes
// to write the character that fills it.
fn use_the_largest_records(api: web.Client, filler: Str) {
  fields = texts(100, filler.repeat(901) + `{digit*99}`)
  with_overlay(api, definition([counted_type("t", 1_000_000_000_000, fields)]), overlay => {
    list: Url = "/overlays/{overlay}/records/t"
    page =
      api.request("{list}?offset=999999999800&limit=200", web.Request { max_body: 130_000_000 })
    ensure(page.body.size > 20_000_000, "the page is whole")

    var record = json.object()
    for i in 0..100 { record = record.put("f{i}", "\u{1}".repeat(1000)) }
    added = api.post_json<json.RawJson>(list, record.finish())
    ensure(added.text().size > 600_000, "the largest record can be added")

    reset_overlay(api, overlay)
    reset_when_the_text_quota_is_full(api, list)
  })
}

// A page of these is 120 MB, since JSON takes six bytes to write each character.
fn read_the_largest_page_by_each_route(api: web.Client) {
  fields = texts(99, "\u{1}".repeat(1000))
  dataset =
    create_dataset(api, definition([counted_type("t0", 1, []), child_type("t", "t0", 200, fields)]))
  overlay = create_overlay_on(api, dataset)
  lists: List<Url> = [
    "/datasets/{dataset}/records/t?limit=200",
    "/datasets/{dataset}/records/t0/1/t?limit=200",
    "/overlays/{overlay}/records/t?limit=200",
    "/overlays/{overlay}/records/t0/1/t?limit=200",
  ]

  for list in lists {
    body = api.request(list, web.Request { max_body: 130_000_000 }).body
    page = json.decode<Page<json.RawJson>>(body)
    ensure(page.total == 200 and page.items.size == 200, "the page has every record")
    ensure(page.items.all(item => item.text().size > 99 * 6000), "each record is whole")
  }
}

// The parent whose date is edited has this many ancestors, and each of their dates follows the one
// above. It has 10,000 children of each type, and each child has dates that follow the parent's.
data Family { ancestors: Int, child_types: Size, dates_each: Size }

const large_families: List<Family> = [
  Family { ancestors: 1, child_types: 2, dates_each: 99 },
  Family { ancestors: 1, child_types: 20, dates_each: 10 },
  Family { ancestors: 30, child_types: 5, dates_each: 30 },
  Family { ancestors: 98, child_types: 1, dates_each: 99 },
]

data Dated is Json { d0: time.Date }

fn set_date(api: web.Client, record: Url, number: Int) -> web.SendResult {
  api.send(record, web.Request {
    method: "PATCH",
    body: :json(json.object().put("d0", day(number)).finish()),
  })
}

// However a family is shaped, an edit or a reset of the parent's date is judged by the dates alone.
fn edit_the_parents_date(api: web.Client, family: Family) {
  chain = Chain { depth: family.ancestors }
  children = List.filled_by(family.child_types, i => chain.leaf_type("c{i}", family.dates_each))
  with_overlay(api, definition(chain.types() + children), overlay => {
    above = api.get_json<Dated>("/overlays/{overlay}/records/t{chain.depth - 1}/1")
    parent: Url = "/overlays/{overlay}/records/t{chain.depth}/1"
    earliest = above.d0.day_number() + 1
    generated = api.get_json<Dated>(parent)
    ensure(generated.d0.day_number() > earliest, "the date can be moved earlier")
    ensure(set_date(api, parent, earliest).status() == 200, "that suits every child of {family}")
    ensure(set_date(api, parent, chain.last_day()).status() == 409, "the last day doesn't")
    ensure(json.decode<Dated>(reset(api, parent)) == generated, "a reset moves it back")
  })
}

fn query_the_whole_shop(api: web.Client, overlay: Str) {
  customers: Url = "/overlays/{overlay}/records/customers"
  orders: Url = "/overlays/{overlay}/records/orders"
  ensure_answer(api, "{customers}?email.has=ANDERS.LOPEZ&limit=3", [7, 18294, 30608], 78)
  ensure_answer(api, "{customers}?sort=email&offset=500000&limit=2", [669494, 941668], 1_000_000)
  ensure_answer(api, "{orders}?sort=-placed&limit=2", [120, 1559], 4_500_000)
  ensure_answer(api, "{orders}?sort=-placed&limit=2&offset=2000000", [3084971, 3088304], 4_500_000)
  ensure_answer(
    api,
    "{orders}?quantity=5&placed.max=2020-12-31&sort=-placed,shipped&limit=3",
    [437688, 1125392, 1581840],
    11608,
  )
}

fn bound_the_shops_dates_and_sort_by_them(api: web.Client, overlay: Str) {
  sorted: Url = "/overlays/{overlay}/records/orders?sort=-shipped&limit=2"
  bounded: Url = "{sorted}&shipped.min=2022-01-01&shipped.max=2026-12-31"
  ensure_answer(api, bounded, [4507, 13616], 4_260_982)
  ensure_as_quick(api, bounded, sorted)
}

// Nearly all the time goes on `d0`, which takes a walk through 9 ancestors. So however a query
// bounds it and sorts by it, it should take as long as working out each record's once.
fn bound_and_sort_a_slow_date_in_every_way(api: web.Client) {
  chain = Chain { depth: 8, roots: 3 }
  types = chain.types() + [chain.leaf_type("c0", 1, [always_zero("same")])]
  with_overlay(api, definition(types), overlay => {
    list: Url = "/overlays/{overlay}/records/c0?limit=2"
    bounded_lists: List<Url> = [
      "{list}&d0.min=1970-01-01",
      "{list}&d0.max=2000-01-01",
      "{list}&d0.min=1970-01-01&d0.max=2000-01-01",
      "{list}&d0.max=2000-01-01&same=0&d0.min=1970-01-01",
    ]

    for bounded in bounded_lists {
      for order in ["d0", "-d0,id", "same,-d0", "id"] {
        ensure_as_quick(api, "{bounded}&sort={order}", "{list}&sort=d0")
      }
    }
  })
}

// Its sort keys come to 5 GB, and all but the added record's tie.
fn sort_the_longest_list_by_the_longest_text(api: web.Client) {
  longest = counted_type("t", 5_000_000, texts(1, "x".repeat(1000)))
  with_overlay(api, definition([longest]), overlay => {
    list: Url = "/overlays/{overlay}/records/t"
    _ = api.post_json<Identified>(list, `{"f0":"y"}`)
    ensure_answer(api, "{list}?sort=-f0&offset=2500000&limit=2", [2_500_000, 2_500_001], 5_000_001)
  })
}

// The sort keeps each date that the filter worked out, and this page splits them most unevenly.
fn bound_and_sort_the_longest_list(api: web.Client) {
  dates = [date_between("a", "2020-01-01", "2025-01-01"), date_after("d", "a", "2026-01-01")]
  with_overlay(api, definition([counted_type("t", 5_000_000, dates)]), overlay => {
    sorted: Url = "/overlays/{overlay}/records/t?sort=d&offset=4400000&limit=2"
    ids = api.get_json<Page<Identified>>(sorted).items.map(it => it.id)
    ensure_answer(api, "{sorted}&d.min=2020-01-01", ids, 5_000_000)
  })
}

// Makes as many changes as a member may have, in one request, and returns the overlay's id.
fn make_the_most_changes(api: web.Client) -> Text {
  types = [counted_type("shops", 3, []), child_type("sales", "shops", 9999, [])]
  overlay = create_overlay(api, definition(types))
  _ = api.request("/overlays/{overlay}/records/shops/2?cascade=true", web.Request {
    method: "DELETE",
  })

  overlay
}

fn count_sales(api: web.Client, overlay: Str) -> Int {
  api.get_json<Page<json.RawJson>>("/overlays/{overlay}/records/sales?limit=200").total
}

fn keep_the_most_changes_through_a_kill(api: web.Client, edit server: exec.Child) {
  changed = make_the_most_changes(api)
  shop_2: Url = "/overlays/{changed}/records/shops/2"
  ensure(reset(api, shop_2) == `{"id":2}`.bytes, "one of the most changes can be reset")
  _ = exec.stop(server, :kill, 0s)
  server = built_server.start()
  ensure(count_sales(api, changed) == 2 * 9999, "the changes survive a kill")
  ensure(api.send(shop_2, web.Request {}).status() == 200, "so does the reset")
  reset_overlay(api, changed)
  ensure(count_sales(api, changed) == 3 * 9999, "a reset undoes them")
}

fn stop_cleanly(take server: exec.Child) {
  // On Windows, :term is a kill.
  stopped = exec.stop(server, :term, 10s)
  if stopped is not :exited(0) and Process.system() is not :windows {
    panic("the server didn't stop cleanly")
  }
}

fn main() {
  var server = built_server.start()
  api = built_server.join()
  shop = create_overlay(api, definitions.shop())
  read_a_million_customers(api, shop)
  follow_orders_to_their_customers(api, shop)
  for filler in ["x", "\u{1}"] { use_the_largest_records(api, filler) }
  read_the_largest_page_by_each_route(api)
  for family in large_families { edit_the_parents_date(api, family) }
  bound_and_sort_a_slow_date_in_every_way(api)
  query_the_whole_shop(api, shop)
  bound_the_shops_dates_and_sort_by_them(api, shop)
  sort_the_longest_list_by_the_longest_text(api)
  bound_and_sort_the_longest_list(api)
  keep_the_most_changes_through_a_kill(api, edit server)
  stop_cleanly(server)
}
