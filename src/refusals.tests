// Terms and logs that the command refuses, and what it says of each.
import server/scenarios { run_command, write_file }
import ./helpers { log_at_volos, sample_events, sample_terms }
import ./main { failure, run_at_volos, with_cases, with_sample }

// The log of a call at Volos from 1 to 5 February 2027, with these rows while the cargo is worked.
fn february_log(rows: [Text] = []) -> Text {
  before = ["arrived", "notice tendered", "work started"].map(it => "2027-02-01 06:00,{it},")
  log_at_volos(before + rows + ["2027-02-04 12:00,cargo completed,", "2027-02-05 08:00,sailed,"])
}

test "bad input prints no statement, and says where it's wrong" with scenarios {
  with_sample(() => {
    expect run_command("terms nothing") == failure(2, `"nothing": no such file or folder`)

    write_file("bad", sample_terms.replace(`"hatches": 5`, `"hatches": 0`))
    expect run_command("bad events") == failure(1, `bad: "hatches": must be 1 to 100`)

    write_file("bad", sample_events.replace("rain began", "fog"))
    expect run_command("terms bad") == failure(1, "bad: line 6: 'fog' isn't an event")

    write_file("bad", sample_terms.replace(`"IT"`, `"FR"`).replace("Europe/Rome", "Europe/Paris"))
    expect run_command("bad events")
      == failure(1, "the calendar for Ravenna: no calendar for FR, only for CY, DE, GR, IT")
  })
}

test "damaged input is counted or refused, and doesn't crash" (
  in_terms: Bool,
  position: u16,
  new_byte: u8?,
) with scenarios {
  var input = copy (if in_terms { sample_terms } else { sample_events }).bytes
  index = Int(position) % input.size
  if new_byte is some(byte) { input[index] = byte } else { input.truncate(index) }
  with_sample(() => {
    write_file(if in_terms { "terms" } else { "events" }, input)
    outcome = run_command("terms events")
    if input.utf8() is none {
      expect outcome.exit_code == 2
    } else if outcome.stdout.is_empty() {
      expect outcome.exit_code == 1
    } else {
      expect outcome.exit_code == 0
    }
  })
}

test "a weekend whose ends are the same moment is refused by name" with scenarios {
  with_sample(() => {
    write_file("bad", sample_terms.replace(`"GR",`, `"GR", "weekend": "Sun 24:00 to Mon 00:00",`))
    expect run_command("bad events") == failure(
      1,
      `bad: "ports[0].weekend": must be two different moments of the week, such as Fri 17:00 to Mon 08:00`,
    )
  })
}

test "a weekend that's written backwards, or lasts 96 hours, is refused" with scenarios {
  weekend = each("Mon 08:00 to Fri 17:00", "Thu 08:00 to Mon 08:00")
  with_sample(() => {
    outcome = run_at_volos([(`"GR"`, "\"GR\", \"weekend\": \"{weekend}\"")], february_log())
    expect outcome == failure(1, `terms: "ports[0].weekend": must be shorter than 96 hours`)
  })
}

test "an Italian port that's left as GR is refused, and doesn't get Greek holidays" with scenarios {
  with_sample(() => {
    write_file("terms", sample_terms.replace(`"IT"`, `"GR"`))
    at_ravenna = """
      Ravenna,2027-03-25 00:00,arrived,
      Ravenna,2027-03-25 00:00,notice tendered,
      Ravenna,2027-03-25 00:00,work started,
      Ravenna,2027-03-27 00:00,cargo completed,
      Ravenna,2027-03-27 00:00,sailed,
      """
    write_file("events", february_log() + at_ravenna)
    expect run_command("terms events")
      == failure(1, "terms: Ravenna is in Europe/Rome, so its country must be IT")
  })
}

const wrong_offset = "the offset must be the port's own at that time, or UTC's, as in Z or +00:00"

test "a range of times isn't taken for an offset" with scenarios {
  range = each("2027-02-04 12:00-12:30", "2027-02-03 23:00-00:00")
  with_sample(() => {
    outcome = run_at_volos([], february_log().replace("2027-02-04 12:00", range))
    expect outcome == failure(1, "events: line 5: {wrong_offset}")
  })
}

const wrong_column = "the log can't have any column but port, time, event and hatches"

test "a column of remarks, in which two ditto marks would hide a shower, is refused"
    with scenarios {
  with_sample(() => {
    showers = february_log([
      "2027-02-01 10:00,rain began,",
      "2027-02-01 12:00,rain ended,",
      "2027-02-02 08:00,rain began,",
      "2027-02-02 16:00,rain ended,",
    ])
    with_remarks = showers.replace("\n", ",\n").replace("hatches,", "hatches,remarks")
    outcome = run_at_volos([], with_remarks.replace("ended,,", `ended,,"`))
    expect outcome == failure(1, "events: line 1: {wrong_column}")
  })
}

test "a nameless column, into which a comma would push a hatch, is refused" with scenarios {
  with_sample(() => {
    write_file("bad", sample_events.replace("\n", ",\n").replace("2 3,", "2,3"))
    expect run_command("terms bad") == failure(1, "bad: line 1: {wrong_column}")
  })
}

test "rain that never ends is refused when the ship sails" with scenarios {
  with_sample(() => {
    outcome = run_at_volos([], february_log(["2027-02-02 08:00,rain began,"]))
    expect outcome == failure(1, "events: line 7: the rain of Tue 02 Feb 08:00 hasn't ended")
  })
}

test "overtime before work has started is refused by name" with scenarios {
  with_sample(() => {
    started = "Volos,2026-04-08 13:00,work started,\n"
    rows =
      "Volos,2026-04-08 12:00,overtime began,\n{started}Volos,2026-04-08 18:00,overtime ended,\n"
    write_file("bad", sample_events.replace(started, rows))
    expect run_command("terms bad")
      == failure(1, "bad: line 4: 'work started' has to come before 'overtime began'")
  })
}

test "a shift that names hatches is refused" with scenarios {
  with_cases(() => {
    events = scenarios.read_file("shifting/events.csv") else panic("there's no such case")
    write_file("bad", events.replace("began,", "began,2").replace("ended,", "ended,2"))
    expect run_command("shifting/terms.json bad")
      == failure(1, "bad: line 4: shifting can't name hatches, since the whole ship moves")
  })
}
