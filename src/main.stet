// A server of fake records, which it works out on demand from a definition and a seed.

import cores
import settings
import system
import server/auth
import server/config
import server/http
import server/members
import server/private_rows
import server/saved_state
import ./access
import ./accounts
import ./changes
import ./datasets
import ./overlays
import ./records
import ./state { database }

// An overlay can only be read for its owner. The first two of these claim whom they read for, and
// the third is only given a data set's row.
claim never uses private_rows.read_as except [
  access.viewer_for,
  access.writer_for,
  access.open_dataset,
]

// `State.rules` lets a route drop one record's change, but only its reset or delete is meant to.
claim never uses changes.drop_change except [changes.reset]
claim never uses changes.retire except [changes.save_deletions]

fn add_routes(edit router: http.Router<Text>) {
  accounts.add_routes(edit router)

  // The screens under test run on other sites, such as a developer's own machine. They send a
  // bearer token and no cookie, so no page can act for a member unless it was given their token.
  // A page may send it only to a route that asks who is calling, so a public one takes
  // `IfSignedIn`.
  router.any_origin(group => {
    datasets.add_routes(edit group)
    overlays.add_routes(edit group)
    records.add_routes(edit group)
    changes.add_routes(edit group)
  })

  router.health("/healthz", () => true)
}

fn sign_in(request: http.SignInRequest) -> auth.SignIn<Text> {
  members.identify_caller(request, database.members())
}

// HOSTS lists the names that the server answers to, and DATA is the folder for its data.
fn main() {
  system.private_file_modes()  // so that this machine's other users can't read what it saves
  host = settings.host("HOST") else "127.0.0.1"
  port = settings.port("PORT") else 8080

  http_config = http.Config {
    max_body: 65_536,
    // No quota counts the reply that's kept for a day for each idempotency key, so it has to be
    // small.
    max_kept_response: 4096,
    // A page that keeps sending "Bearer null" may still read a data set. No token that's short
    // enough to guess signs anyone in, and wrong passwords have a limit of their own.
    unlimited_guesses: http.allow_unlimited_guesses(),
  }

  // Check the settings first, since opening the data may upgrade it, and that can't be undone.
  http_config.validate(host)
  with saved_state.Store = database.open() {
    cores.each(config.core_count(port), _ => {
      http.serve(
        host,
        port,
        http_config,
        sign_in,
        http.coded_errors,
        add_routes,
        store: database.upkeep(),
      )
    })
  }
}
