// Runs the real server on a simulated network, disk and clock. This is here because no other file
// can name `main`. The tests are in a file for each subject, and share helpers.tests.
import server/scenarios

pub fn with_server(scenario: fn()) { scenarios.run(main, scenario) }

// A client's address is then the one in its x-forwarded-for header.
pub fn with_proxied_server(scenario: fn()) {
  scenarios.run(main, settings: ["STET_BEHIND_PROXY=http"], scenario)
}
