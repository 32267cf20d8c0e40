// A story runs the real main against the fake services in services.tests, on a simulated machine.
// The stories are in stories/, with a file for each subject. Three files there hold their helpers:
// - series.tests has the series that they're about, and what people can do to one.
// - stage.tests has the ways to begin a story, and to run the keeper.
// - model.tests is a plain version of the rules, which months.tests compares with the keeper.
import server/scenarios { Peers, peer_address }
import ./services { Services }

with scenarios
with Peers = Services {}

pub fn with_services(beside: concurrent fn() = scenarios.no_service, story: fn()) {
  variables: [Str] = [
    "STORE_URL={peer_address("store")}",
    "STORE_TOKEN=staff-token",
    "PANELS_URL={peer_address("panels")}",
    "ANNOUNCE_URL={peer_address("announcer")}",
    "ANNOUNCE_TOKEN=announcer-token",
  ]
  scenarios.run(main, autostart: false, settings: variables, beside: beside, story)
}
