// The library's tests that find each route by themselves, and make up requests for it.
import json
import server/access_test { Customer }
import server/request_search
import server/scenarios
import ./helpers { add_customer, create_dataset, create_overlay, log_in, sign_up }
import ./main { with_server }
import ./samples { mailing_list, shop }

// Creates one member, who has used each route.
fn set_up_customer(name: Str) -> Customer {
  (owner, spare) = (sign_up(name), log_in(name))
  _ = create_dataset(owner, shop.replace("products", "products_of_{name}"))
  dataset = create_dataset(owner, mailing_list.replace("example.com", name))
  overlay = create_overlay(owner, dataset)
  edit_body = json.object().put("email", name).finish()
  expect owner.patch("{overlay}/records/customers/1", edit_body).status() == 200
  expect add_customer(owner, overlay, 0).status() == 201
  expect owner.delete("{overlay}/records/customers/2?cascade=true").status() == 204
  expect owner.post("{overlay}/records/customers/3/reset", "").status() == 200
  for path in ["customers", "customers/1", "customers/1/orders"] {
    for base in [dataset, overlay] { expect owner.get("{base}/records/{path}").status() == 200 }
  }

  Customer { people: [owner], leavers: [(spare, spare.new_request("POST", "/logout", ""))] }
}

test "each route keeps customers apart" with scenarios {
  set_time_limit(5m)

  // A data set is open to whoever has its id, signed in or not.
  access_test.run(with_server, set_up_customer, [
    :shared_input("GET /datasets/:dataset/*", "dataset"),
    :shared_input("POST /overlays", "dataset"),
    :outlives_removal("GET /datasets/:dataset/*"),
  ])
}

// This fails if a generated request breaks a rule in state.stet, causes a panic or gets a 500.
test "no sequence of requests breaks a rule" (seed: request_search.Seed) with scenarios {
  set_time_limit(5m)
  request_search.run(with_server, seed, set_up_customer)
}
