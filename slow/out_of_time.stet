// Waits out the built server's time limit, which is too slow for the gate. README.md says how to
// run it.
import exec
import json
import tasks
import web
import /test/built_server { Page, create_overlay, ensure, reset_overlay }
import /test/definitions { Chain, definition }

// Each of these 5,000,000 dates takes a walk through 99 ancestors, so sorting them takes minutes.
fn serve_others_while_a_query_runs_out_of_time(api: web.Client, shop: Str) {
  chain = Chain { depth: 98, roots: 500 }
  overlay = create_overlay(api, definition(chain.types() + [chain.leaf_type("c0", 1)]))
  (reply, _) = tasks.all(
    () => api.send("/overlays/{overlay}/records/c0?sort=d0", web.Request { timeout: 1m }),
    () => edit_and_query_for_a_while(api, shop),
  )

  ensure(reply.status() == 504, "a query that runs out of time gets an error")
}

fn edit_and_query_for_a_while(api: web.Client, shop: Str) {
  customers: Url = "/overlays/{shop}/records/customers"
  for _ in 0..10 {
    _ = tasks.sleep(1s)
    _ = api.request("{customers}/7", web.Request {
      method: "PATCH",
      body: :json(`{"plan":"team"}`),
    })

    teams = api.get_json<Page<json.RawJson>>("{customers}?plan=team")
    ensure(teams.total == 29994, "a quick query is answered meanwhile")
    reset_overlay(api, shop)
  }
}

fn main() {
  server = built_server.start()
  api = built_server.join()
  serve_others_while_a_query_runs_out_of_time(api, create_overlay(api, definitions.shop()))
  _ = exec.stop(server, :term, 10s)
}
