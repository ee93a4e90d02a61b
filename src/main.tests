// These tests run the real main on a simulated machine. Each begins on 2027-03-01 at 09:00 UTC.
import server/scenarios { Peers, peer_address, run_command, write_file }
import ./fake_registers { FakeRegisters }
import ./samples
import ./scenes/helpers/mishaps { reserve_in_part }
import ./scenes/helpers/offices { give_consents, sample_names, with_consents }
import ./scenes/helpers/records { read_record }
import ./scenes/helpers/tenancies { everyone_has_moved }
import ./scenes/helpers/wording { awaiting, headlines }

with scenarios
with Peers = FakeRegisters {}

// The office has the sample's sheet and rules, and no record yet.
pub fn in_office(scene: fn()) {
  files: [(Str, [u8])] = [("applications.csv", samples.sheet), ("rules.json", samples.rules_file)]
  settings: [Str] = [
    "MUNICIPAL_URL={peer_address("municipal")}",
    "MUNICIPAL_TOKEN=municipal-placeholder",
    "COOPERATIVE_URL={peer_address("cooperative")}",
    "COOPERATIVE_TOKEN=cooperative-placeholder",
  ]
  scenarios.run(main, autostart: false, settings: settings, files: files, scene)
}

// ## Postponing a ring that has reservations

test "a ring that an earlier version postponed while it was being reserved needs new consents" {
  with_consents(() => {
    reserve_in_part()
    saved = read_record()
    write_file(
      "records/rings.json",
      saved.replace(`"2027-06-01"}`, `"2027-07-01"},"former_day":"2027-06-01"`),
    )
    expect headlines(run_command("status")) == [awaiting(1, "2027-07-01")]
    expect run_command("commit").exit_code == 4 and Peers.holds.is_empty()

    give_consents(1, sample_names)
    expect run_command("commit").exit_code == 0 and everyone_has_moved("2027-07-01")
  })
}
