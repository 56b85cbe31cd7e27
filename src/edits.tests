import ./against_model { Release }
import ./compile { compile }
import ./definition { Definition }

// Every signup is on January 1st or 2nd, and every customer has 2 orders.
const three_customers = `
  {"seed": 1, "types": [
    {"name": "customers", "count": 3, "fields": [
      {"name": "email", "kind": "text", "pattern": "c{digit}", "unique": true},
      {"name": "vip", "kind": "boolean"},
      {"name": "plan", "kind": "choice", "options": [{"value": "free"}, {"value": "pro"}]},
      {"name": "credit", "kind": "number", "min": 0, "max": 10, "places": 2},
      {"name": "signup", "kind": "date", "from": "2024-01-01", "to": "2024-01-02"}
    ]},
    {"name": "orders", "fields": [
      {"name": "customer", "kind": "parent", "type": "customers", "min": 2, "max": 2},
      {"name": "placed", "kind": "date", "after": "customer.signup", "to": "2024-01-09"},
      {"name": "paid", "kind": "date", "after": "placed", "to": "2024-12-31"}
    ]}
  ]}
  `

fn new_view() -> View { View(compile(json.decode<Definition>(three_customers))) }

fn customer(id: Int) -> RecordKey { RecordKey { type_index: 0, id } }

fn View.orders_of(self, id: Int) -> List<RecordKey> {
  @children(FieldKey { type_index: 1, field_index: 0 }, id, 0, 99).keys
}

fn View.json(self, key: RecordKey) -> Text { @schema.record_json(key, @values(key)).json() }

// Makes the edit and returns "", or returns why it was refused.
fn View.try_update(edit self, key: RecordKey, body: Str) -> Text {
  doc = json.parse(body)
  values = update(self, key, doc.root()) catch e { return "{e.status} {e.public_message()}" }
  @apply(key, Frozen.of(Change.saved(values)))
  ""
}

test "an edit sets the fields that it gives, and a record can be sent back as it came" {
  var view = new_view()
  expect view.try_update(customer(2), view.json(customer(2))) == ""
  expect view.json(customer(2)) == new_view().json(customer(2))
  expect view.try_update(customer(2), `{"email":"Ån \"x\"","vip":true,"plan":"pro"}`) == ""
  expect view.try_update(customer(2), `{"credit":1.5,"signup":"2024-01-01"}`) == ""
  expect view.json(customer(2))
    == `{"id":2,"email":"Ån \"x\"","vip":true,"plan":"pro","credit":1.50,"signup":"2024-01-01"}`
}

test "a value that doesn't suit its field is refused" {
  body = each(
    `[]`,
    `{"id":2}`,
    `{"name":"x"}`,
    `{"email":1}`,
    `{"email":null}`,
    `{"vip":1}`,
    `{"plan":"gold"}`,
    `{"credit":10.01}`,
    `{"credit":-1}`,
    `{"credit":0.001}`,
    `{"credit":1e99}`,
    `{"credit":"1"}`,
    `{"signup":"2024-01-03"}`,
    `{"signup":"2024-02-30"}`,
  )

  var view = new_view()
  expect view.try_update(customer(1), body).starts_with("400 ")
}

test "a text may have 1000 bytes" {
  var view = new_view()
  expect view.try_update(customer(1), json.object().put("email", "é".repeat(500)).finish()) == ""
  expect view.try_update(customer(1), json.object().put("email", "é".repeat(501)).finish())
    .starts_with("400 ")
}

test "a unique value can be taken only once its holder has let go of it" {
  var view = new_view()
  first = json.parse(view.json(customer(1))).at("email").text()
  take_first = json.object().put("email", first).finish()
  expect view.try_update(customer(2), take_first) == "409 email: record 1 has this value already"
  expect view.try_update(customer(1), `{"vip":true}`) == ""
  expect view.try_update(customer(2), take_first) == "409 email: record 1 has this value already"
  expect view.try_update(customer(1), `{"email":"new"}`) == ""
  expect view.try_update(customer(2), take_first) == ""
  expect view.try_update(customer(1), take_first) == "409 email: record 2 has this value already"
  expect view.try_update(customer(3), `{"email":"new"}`)
    == "409 email: record 1 has this value already"
}

test "a child can only move to a parent that exists and has room" {
  var view = new_view()
  moved = view.orders_of(1)[0]
  expect view.try_update(moved, `{"customer":4}`) == "409 customer: there's no record 4"
  expect view.try_update(moved, `{"customer":2}`)
    == "409 customer: record 2 may have at most 2 of these"
}

test "an order stays after its customer's signup, whichever of them is edited" {
  var view = new_view()
  first = view.orders_of(1)[0]
  expect view.try_update(customer(1), `{"signup":"2024-01-01"}`) == ""
  expect view.try_update(first, `{"placed":"2024-01-01"}`)
    == "409 placed: it has to be later than the date that it follows"

  expect view.try_update(first, `{"placed":"2024-01-10"}`)
    == "409 placed: it's later than the definition allows"

  expect view.try_update(first, `{"placed":"2024-01-02","paid":"2024-01-03"}`) == ""
  expect view.try_update(first, `{"placed":"2024-01-03"}`)
    == "409 paid: it has to be later than the date that it follows"

  expect view.try_update(customer(1), `{"signup":"2024-01-02"}`)
    == "409 orders/{first.id}.placed: it has to be later than the date that it follows"
}

// Adds the record and returns its JSON, or returns why it was refused.
fn View.try_add(edit self, type_index: Size, body: Str, retired_id: Int = 0) -> Text {
  doc = json.parse(body)
  (key, values) = add(self, type_index, retired_id, doc.root()) catch e {
    return "{e.status} {e.public_message()}"
  }

  @apply(key, Frozen.of(Change.saved(values)))
  @json(key)
}

const new_customer = `{"email":"new","vip":true,"plan":"pro","credit":2.00,"signup":"2024-01-02"}`
const new_order = `{"customer":4,"placed":"2024-01-03","paid":"2024-01-04"}`

test "an added record gets the next id, and follows the same rules as the others" {
  var view = new_view()
  expect view.try_add(1, new_order) == "409 customer: there's no record 4"
  expect view.try_add(0, new_customer) == `{"id":4,` + new_customer[1..]
  expect view.try_add(0, new_customer) == "409 email: record 4 has this value already"
  expect view.try_add(1, new_order.replace("01-03", "01-02")).starts_with("409 placed: ")
  for id in [7, 8] {
    expect view.try_add(1, new_order).starts_with("\{\"id\":{id},")
  }

  expect view.try_add(1, new_order) == "409 customer: record 4 may have at most 2 of these"
  expect view.orders_of(4).map(key => key.id) == [7, 8]
}

test "an added record needs every field, and can't choose its id" {
  var view = new_view()
  expect view.try_add(0, new_customer.replace(`"vip":true,`, "")) == "400 vip: is needed"
  for id in ["4", "null"] {
    expect view.try_add(0, "\{\"id\":{id}," + new_customer[1..])
      == "400 id: it isn't a field that can be set"
  }
}

test "a record's descendants are those that name it now" {
  var view = new_view()
  [moved, stayed] = view.orders_of(1) else panic("it has two")
  expect with_descendants(view, customer(1), 3) == [customer(1), moved, stayed]
  expect with_descendants(view, customer(1), 2) is none

  _ = view.try_add(0, new_customer)
  expect view.try_update(moved, new_order) == ""
  expect with_descendants(view, customer(1), 3) == [customer(1), stayed]
  expect with_descendants(view, customer(4), 3) == [customer(4), moved]
}

// Resets the record and returns "", or returns why it was refused.
fn View.try_reset(edit self, key: RecordKey) -> Text {
  values = reset(self, key) catch e { return "{e.status} {e.public_message()}" }
  @revert(key)
  expect @schema.record_json(key, values).json() == new_view().json(key)
  expect @json(key) == new_view().json(key)
  ""
}

// Deletes as the server does, which marks a generated record and drops an added one.
fn View.delete(edit self, keys: [RecordKey]) {
  for key in keys {
    if @schema.generates(key) { @apply(key, Frozen.of(Change.deleted)) } else { @revert(key) }
  }
}

// Earlier releases marked an added record too.
fn View.delete_added(edit self, key: RecordKey, release: Release) {
  match release {
    :current => @delete([key])
    :earlier => @apply(key, Frozen.of(Change.deleted))
  }
}

test "a deleted record's id isn't used again, whether it was retired or marked" {
  (release, retired_id) = each((Release.current, 4), (Release.earlier, 0))
  var view = new_view()
  _ = view.try_add(0, new_customer)
  view.delete_added(customer(4), release)
  expect view.try_add(0, new_customer, retired_id) == `{"id":5,` + new_customer[1..]
}

test "only a generated record can be reset" {
  var view = new_view()
  expect view.try_reset(customer(3)) == ""
  _ = view.try_add(0, new_customer)
  expect view.try_reset(customer(4)) == "409 an added record has nothing to go back to"
  view.delete_added(customer(4), each(Release.all))
  for id in [4, 5, 0, -1, Int.min_value(), Int.max_value()] {
    expect view.try_reset(customer(id)).starts_with("404 ")
  }
}

test "a record can't be reset while another has its unique value" {
  var view = new_view()
  take_first = json.object().put("email", json.parse(view.json(customer(1))).at("email").text())
  if each(true, false) {
    expect view.try_update(customer(1), `{"email":"new"}`) == ""
  } else {
    view.delete(view.orders_of(1) + [customer(1)])
  }

  expect view.try_update(customer(2), take_first.finish()) == ""
  expect view.try_reset(customer(1)) == "409 email: record 2 has this value already"
  expect view.try_reset(customer(2)) == "" and view.try_reset(customer(1)) == ""
}

test "a child can only be reset if its parent exists and has room" {
  var view = new_view()
  [first, second] = view.orders_of(1) else panic("it has two")
  view.delete([customer(1), first, second])
  expect view.try_reset(second) == "409 customer: there's no record 1"
  expect view.try_reset(customer(1)) == "" and view.try_reset(second) == ""

  _ = view.try_add(1, new_order.replace(":4,", ":1,"))
  expect view.try_reset(first) == "409 customer: record 1 may have at most 2 of these"
  view.delete_added(RecordKey { type_index: 1, id: 7 }, each(Release.all))
  expect view.try_reset(first) == "" and view.orders_of(1) == [first, second]
}

// Returns a customer who was generated with this signup.
fn signed_up_on(day: Str) -> RecordKey {
  [customer(1), customer(2), customer(3)].first_where(key => new_view().json(key).contains(day))
    else panic("the seed gives both days")
}

test "a parent can't be reset to a date that a child's doesn't follow" {
  var view = new_view()
  parent = signed_up_on("2024-01-02")
  child = view.orders_of(parent.id)[1]
  expect view.try_update(parent, `{"signup":"2024-01-01"}`) == ""
  expect view.try_update(child, `{"placed":"2024-01-02"}`) == ""
  expect view.try_reset(parent)
    == "409 orders/{child.id}.placed: it has to be later than the date that it follows"
  expect view.try_reset(child) == "" and view.try_reset(parent) == ""
}

test "a child can't be reset to a date that doesn't follow its parent's" {
  // Each order is generated for the day after its customer's signup.
  var view = View(
    compile(
      json.decode<Definition>(
        three_customers.replace(`"customer.signup",`, `"customer.signup", "within_days": 1,`)
      )
    )
  )

  (day, other_day, reason) = each(
    ("2024-01-01", "2024-01-02", "it has to be later than the date that it follows"),
    ("2024-01-02", "2024-01-01", "it's later than the definition allows"),
  )

  parent = signed_up_on(day)
  children = view.orders_of(parent.id)
  view.delete(children)
  expect view.try_update(parent, json.object().put("signup", other_day).finish()) == ""
  expect view.try_reset(children[0]) == "409 placed: {reason}"
}
