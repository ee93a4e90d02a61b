// Records that earlier versions wrote still have to open.
import server/scenarios { CommandResult, Peers, run_command, write_file }
import /src/fake_registers { FakeRegisters }
import ./helpers/mishaps { reserve_in_part }
import ./helpers/offices { give_consents, in_january, sample_names, with_consents }
import ./helpers/records { read_record }
import ./helpers/tenancies { everyone_has_moved }
import ./helpers/wording { awaiting, headlines }

with scenarios
with Peers = FakeRegisters {}

// Never regenerate this file. It has a ring on each line, in the form that earlier versions saved.
const old_record: [u8] = embed "old_record.json"

fn with_old_record(scene: fn()) {
  in_january("", "", () => {
    write_file("records/rings.json", old_record)
    scene()
  })
}

test "an old record opens, with each ring's stage and obstacle" {
  stdout = "Ring 1 is complete. Everyone moves on 2030-04-01.\n"
    + "Ring 2 is decided, and changes may have been made. Run commit to finish it.\n"
    + "Ring 3 is dissolved: no consent came from a3, b3 by its deadline.\n"
    + "Ring 4 is dissolved: b4 can't take part, since its arrears are over the limit.\n"
    + "Ring 5 is dissolved: the cooperative register refused C5 (sealed for repairs).\n"
    + "Ring 6 is dissolved: its moving day passed before anything was confirmed.\n"
    + "Ring 7 is dissolved: municipal E7 is no longer on offer.\n"
    + "Ring 8 is PARTLY CONFIRMED, with 2 of 3 changes known to be made. Run commit to finish it.\n"
    + "Ring 9 awaits consent by 2030-01-22, to move on 2030-06-01.\n"
  with_old_record(() => { expect run_command("status") == CommandResult { stdout } })
}

test "an old record's chain is shown with the changes that were confirmed" {
  stdout =
    "Ring 8 is PARTLY CONFIRMED, with 2 of 3 changes known to be made. Run commit to finish it.\n"
      + "  a8: municipal M8 -> municipal E8 (district 3, 2 rooms, €500.00): confirmed for 2030-04-01\n"
      + "  b8: cooperative C8 -> municipal M8 (district 1, 2 rooms, €500.00): confirmed for 2030-04-01\n"
      + "  cooperative C8 is left empty: unconfirmed\n"
  with_old_record(() => { expect run_command("status 8") == CommandResult { stdout } })
}

test "an old record's ring that's being reserved for a former day collects its consents anew" {
  stdout = "Ring 9 awaits consent by 2030-01-22, to move on 2030-06-01.\n"
    + "  a9: municipal M9 -> cooperative C9 (district 2, 2 rooms, €500.00): consent awaited\n"
    + "  b9: cooperative C9 -> municipal M9 (district 1, 2 rooms, €500.00): consent given\n"
  with_old_record(() => {
    expect run_command("consent 9 b9") == CommandResult { stdout }
  })
}

test "a ring that an earlier version postponed while it was being reserved needs new consents" {
  with_consents(() => {
    reserve_in_part()
    saved = read_record()
    write_file(
      "records/rings.json",
      saved.replace(`"2027-06-01"}`, `"2027-07-01"},"former_day":"2027-06-01"`),
    )
    expect headlines(run_command("status")) == [awaiting(1, "2027-07-01")]
    expect run_command("commit").exit_code == 4 and Peers.holds.is_empty()

    give_consents(1, sample_names)
    expect run_command("commit").exit_code == 0 and everyone_has_moved("2027-07-01")
  })
}
