// Runs the real main on a simulated machine, where each test begins on 2027-03-01 at 09:00 UTC.
// Those tests are in scenes/, with a file for each topic, and what they share is in
// scenes/helpers/.
import server/scenarios { peer_address }
import ./samples

// The office has the sample's sheet and rules, and no record yet.
pub fn in_office(scene: fn()) {
  files: [(Str, [u8])] = [("applications.csv", samples.sheet), ("rules.json", samples.rules_file)]
  settings: [Str] = [
    "MUNICIPAL_URL={peer_address("municipal")}",
    "MUNICIPAL_TOKEN=municipal-placeholder",
    "COOPERATIVE_URL={peer_address("cooperative")}",
    "COOPERATIVE_TOKEN=cooperative-placeholder",
  ]
  scenarios.run(main, autostart: false, settings: settings, files: files, scene)
}
