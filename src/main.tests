// These tests run the real main, with the real Python, on a simulated machine.
import server/scenarios { CommandResult, run_command, start_command, write_file }
import ./helpers { log_at_volos, sample_events, sample_terms }

pub const sample_report: Str = embed "../sample/report.txt"

pub fn with_sample(scene: fn()) {
  files: [(Str, [u8])] = [("terms", sample_terms.bytes), ("events", sample_events.bytes)]
  scenarios.run(main, autostart: false, files: files, scene)
}

pub fn failure(exit_code: u8, message: Str) -> CommandResult {
  CommandResult { exit_code, stderr: "waiting-clock: {message}\n" }
}

test "the sample's report" with scenarios {
  with_sample(() => {
    expect run_command("terms events") == CommandResult { stdout: sample_report }
  })
}

// Each folder has the terms and the log of a voyage, and the report that the owner expects.
const cases: [(Str, [u8])] = embed "../test/cases/"

test "the owner's cases print their reports" with scenarios {
  folder = each(cases.filter_map(((name, _)) => name.strip_suffix("/report.txt")))
  scenarios.run(main, autostart: false, files: cases, () => {
    outcome = run_command("{folder}/terms.json {folder}/events.csv")
    expect outcome.exit_code == 0 and outcome.stderr == ""
    expect outcome.stdout == scenarios.read_file("{folder}/report.txt")
  })
}

test "a weekend whose ends are the same moment is refused by name" with scenarios {
  with_sample(() => {
    write_file("bad", sample_terms.replace(`"GR",`, `"GR", "weekend": "Sun 24:00 to Mon 00:00",`))
    expect run_command("bad events") == failure(
      1,
      `bad: "ports[0].weekend": must be two different moments of the week, such as Fri 17:00 to Mon 08:00`,
    )
  })
}

test "overtime before work has started is refused by name" with scenarios {
  with_sample(() => {
    started = "Volos,2026-04-08 13:00,work started,\n"
    rows =
      "Volos,2026-04-08 12:00,overtime began,\n{started}Volos,2026-04-08 18:00,overtime ended,\n"
    write_file("bad", sample_events.replace(started, rows))
    expect run_command("terms bad")
      == failure(1, "bad: line 4: 'work started' has to come before 'overtime began'")
  })
}

// It falls inside rain on a holiday, which the old counter would forget if it were told.
test "overtime shows nowhere at a port whose terms don't count it" with scenarios {
  with_sample(() => {
    rain = "Volos,2026-04-10 09:00,rain began,\n"
    rows =
      "{rain}Volos,2026-04-10 10:00,overtime began,1\nVolos,2026-04-10 11:00,overtime ended,1\n"
    expect sample_events.contains(rain)
    write_file("events", sample_events.replace(rain, rows))
    expect run_command("terms events") == CommandResult { stdout: sample_report }
  })
}

test "a shift that names hatches is refused" with scenarios {
  scenarios.run(main, autostart: false, files: cases, () => {
    events = scenarios.read_file("shifting/events.csv") else panic("there's no such case")
    write_file("bad", events.replace("began,", "began,2").replace("ended,", "ended,2"))
    expect run_command("shifting/terms.json bad")
      == failure(1, "bad: line 4: shifting can't name hatches, since the whole ship moves")
  })
}

// It falls inside rain on a holiday too.
test "a shift in time that's already let off changes only the new counter's remarks"
    with scenarios {
  with_sample(() => {
    rain = "Volos,2026-04-10 09:00,rain began,\n"
    rows = "{rain}Volos,2026-04-10 10:00,shifting began,\nVolos,2026-04-10 11:00,shifting ended,\n"
    write_file("events", sample_events.replace(rain, rows))
    printed = run_command("terms events").stdout
    expect printed.cut_text("NEW COUNTER").0 == sample_report.cut_text("NEW COUNTER").0
    expect printed.contains("  Good Friday + shifting + rain\n")
    expect amount(printed, "New counter's bill") == "28,800.00"
  })
}

test "bad input prints no statement, and says where it's wrong" with scenarios {
  with_sample(() => {
    expect run_command("terms nothing") == failure(2, `"nothing": no such file or folder`)

    write_file("bad", sample_terms.replace(`"hatches": 5`, `"hatches": 0`))
    expect run_command("bad events") == failure(1, `bad: "hatches": must be 1 to 100`)

    write_file("bad", sample_events.replace("rain began", "fog"))
    expect run_command("terms bad") == failure(1, "bad: line 6: 'fog' isn't an event")

    write_file("bad", sample_terms.replace(`"IT"`, `"FR"`).replace("Europe/Rome", "Europe/Paris"))
    expect run_command("bad events")
      == failure(1, "the calendar for Ravenna: no calendar for FR, only for CY, DE, GR, IT")
  })
}

test "a wrong command line exits with 2" with scenarios {
  with_sample(() => {
    for arguments in ["", "terms", "terms events more"] {
      outcome = run_command(arguments)
      expect outcome.exit_code == 2 and outcome.stdout == ""
    }
  })
}

test "a reader that goes away is reported" with scenarios {
  with_sample(() => {
    process = start_command("terms events")
    process.close_output()
    expect process.wait_for_exit(1m) == 3
  })
}

// Returns the sample's terms for Volos alone, edited.
fn terms_for_volos(edits: [(Str, Str)]) -> Text {
  var edited =
    sample_terms.lines().filter(line => not line.contains("Ravenna")).join("\n").replace("},", "}")
  for (was, now) in edits { edited = edited.replace(was, now) }
  edited
}

fn run_at_volos(edits: [(Str, Str)], events: [Text]) -> CommandResult {
  write_file("terms", terms_for_volos(edits))
  write_file("events", log_at_volos(events))
  run_command("terms events")
}

fn report_at_volos(edits: [(Str, Str)], events: [Text]) -> Text {
  outcome = run_at_volos(edits, events)
  expect outcome.exit_code == 0
  outcome.stdout
}

// Returns the last word of the report's line that begins this way.
pub fn amount(printed: Str, label: Str) -> Text? {
  line = try printed.lines().first_where(it => it.starts_with(label))
  try line.cut_last(' ').1
}

const wrong_offset = "the offset must be the port's own at that time, or UTC's, as in Z or +00:00"

test "a range of times isn't taken for an offset" with scenarios {
  range = each("2027-02-04 12:00-12:30", "2027-02-03 23:00-00:00")
  with_sample(() => {
    outcome = run_at_volos(
      [],
      [
        "2027-02-01 06:00,arrived,",
        "2027-02-01 06:00,notice tendered,",
        "2027-02-01 06:00,work started,",
        "{range},cargo completed,",
        "2027-02-05 08:00,sailed,",
      ],
    )
    expect outcome == failure(1, "events: line 5: {wrong_offset}")
  })
}

test "rain that never ends is refused when the ship sails" with scenarios {
  with_sample(() => {
    outcome = run_at_volos(
      [],
      [
        "2027-02-01 06:00,arrived,",
        "2027-02-01 06:00,notice tendered,",
        "2027-02-01 06:00,work started,",
        "2027-02-02 08:00,rain began,",
        "2027-02-04 12:00,cargo completed,",
        "2027-02-05 08:00,sailed,",
      ],
    )
    expect outcome == failure(1, "events: line 7: the rain of Tue 02 Feb 08:00 hasn't ended")
  })
}

const wrong_column = "the log can't have any column but port, time, event and hatches"

test "a column of remarks, in which two ditto marks would hide a shower, is refused"
    with scenarios {
  with_sample(() => {
    write_file("terms", terms_for_volos([]))
    write_file(
      "events",
      """
        port,time,event,hatches,remarks
        Volos,2027-02-01 06:00,arrived,,
        Volos,2027-02-01 06:00,notice tendered,,
        Volos,2027-02-01 06:00,work started,,
        Volos,2027-02-01 10:00,rain began,,
        Volos,2027-02-01 12:00,rain ended,,"
        Volos,2027-02-02 08:00,rain began,,
        Volos,2027-02-02 16:00,rain ended,,"
        Volos,2027-02-04 12:00,cargo completed,,
        Volos,2027-02-05 08:00,sailed,,
        """,
    )
    expect run_command("terms events") == failure(1, "events: line 1: {wrong_column}")
  })
}

test "a nameless column, into which a comma would push a hatch, is refused" with scenarios {
  with_sample(() => {
    write_file("bad", sample_events.replace("\n", ",\n").replace("2 3,", "2,3"))
    expect run_command("terms bad") == failure(1, "bad: line 1: {wrong_column}")
  })
}

test "an Italian port that's left as GR is refused, and doesn't get Greek holidays" with scenarios {
  with_sample(() => {
    write_file("terms", sample_terms.replace(`"IT"`, `"GR"`))
    write_file(
      "events",
      """
        port,time,event,hatches
        Volos,2027-02-01 06:00,arrived,
        Volos,2027-02-01 06:00,notice tendered,
        Volos,2027-02-01 06:00,work started,
        Volos,2027-02-04 12:00,cargo completed,
        Volos,2027-02-05 08:00,sailed,
        Ravenna,2027-03-25 00:00,arrived,
        Ravenna,2027-03-25 00:00,notice tendered,
        Ravenna,2027-03-25 00:00,work started,
        Ravenna,2027-03-27 00:00,cargo completed,
        Ravenna,2027-03-27 00:00,sailed,
        """,
    )
    expect run_command("terms events")
      == failure(1, "terms: Ravenna is in Europe/Rome, so its country must be IT")
  })
}

test "a weekend that's written backwards, or lasts 96 hours, is refused" with scenarios {
  weekend = each("Mon 08:00 to Fri 17:00", "Thu 08:00 to Mon 08:00")
  with_sample(() => {
    outcome = run_at_volos(
      [(`"GR"`, "\"GR\", \"weekend\": \"{weekend}\"")],
      [
        "2027-02-01 06:00,arrived,",
        "2027-02-01 06:00,notice tendered,",
        "2027-02-01 06:00,work started,",
        "2027-02-04 12:00,cargo completed,",
        "2027-02-05 08:00,sailed,",
      ],
    )
    expect outcome == failure(1, `terms: "ports[0].weekend": must be shorter than 96 hours`)
  })
}

test "a shift on demurrage is charged if the contract doesn't except it there" with scenarios {
  (allowance, shifting, bill) = each(
    ("0:00", "shifting (not excepted)", "4,500.00"),
    ("2:00", "shifting (not excepted)", "3,000.00"),  // runs out just as the shift begins
    ("2:01", "shifting", "1,112.50"),
  )
  exceptions = each(`"rain"`, `"rain", "shifting"`)
  with_sample(() => {
    printed = report_at_volos(
      [("48:00", allowance), (`"rain"`, exceptions)],
      [
        "2027-02-02 06:00,arrived,",
        "2027-02-02 06:00,notice tendered,",
        "2027-02-02 06:00,work started,",
        "2027-02-02 08:00,shifting began,",
        "2027-02-02 10:30,shifting ended,",
        "2027-02-02 12:00,cargo completed,",
        "2027-02-02 12:00,sailed,",
      ],
    )
    expect printed.contains("  {shifting}\n")
    expect amount(printed, "New counter's bill") == bill
  })
}

test "both counters charge for all 25 hours of the day that the clocks go back" with scenarios {
  with_sample(() => {
    printed = report_at_volos(
      [("48:00", "0:00")],
      [
        "2026-10-25 00:00,arrived,",
        "2026-10-25 03:30+03:00,notice tendered,",
        "2026-10-25 03:30+02:00,work started,",
        "2026-10-26 00:00,cargo completed,",
        "2026-10-26 00:00,sailed,",
      ],
    )
    expect amount(printed, "New counter's bill") == "18,750.00"
    expect printed.contains("The counters agree.")
  })
}

test "the old counter doesn't hang or crash if the clocks go back across midnight" with scenarios {
  // These went back from 00:01 to 23:01.
  started = each("2009-10-31 23:30-03:30", "2009-11-01 08:00")
  with_sample(() => {
    printed = report_at_volos(
      [("48:00", "0:00"), ("Europe/Athens", "America/St_Johns")],
      [
        "2009-10-31 23:30-03:30,arrived,",
        "{started},notice tendered,",
        "{started},work started,",
        "2009-11-01 11:30,cargo completed,",
        "2009-11-01 11:30,sailed,",
      ],
    )
    expect amount(printed, "New counter's bill") == "9,000.00"
    expect printed.contains("The counters agree.")
  })
}

test "a sailing on the last day that a log can name is counted" with scenarios {
  with_sample(() => {
    write_file("events", sample_events.replace("2026-04-18 12:30", "9999-12-31 12:30"))
    outcome = run_command("terms events")
    expect outcome.stderr == "" and outcome.exit_code == 0
    expect amount(outcome.stdout, "Old counter's bill") == "25,050.00"
  })
}

type LaterYear = Int where 2027 <= it <= 9999

// This also goes over its time limit if a counter's work grows with the wait.
test "however long the ship waits after her cargo, the bills and the costs are the same" (
  year: LaterYear,
) with scenarios {
  with_sample(() => {
    write_file("events", sample_events.replace("2026-04-18 12:30", "{year}-12-31 23:59"))
    outcome = run_command("terms events")
    expect outcome.stderr == "" and outcome.exit_code == 0
    expect outcome.stdout.cut_text("DISAGREEMENTS").1 == sample_report.cut_text("DISAGREEMENTS").1
  })
}

test "a cent that rounding leaves over is shown" with scenarios {
  with_sample(() => {
    // A hatch-minute costs 0.4 of a cent. The old counter charges for 9 of them, and the new for 8.
    printed = report_at_volos(
      [("48:00", "0:00"), ("18000.00", "28.80")],
      [
        "2026-06-02 00:00,arrived,",
        "2026-06-02 00:00,notice tendered,",
        "2026-06-02 00:00,work started,",
        "2026-06-02 00:00,breakdown began,1",
        "2026-06-02 00:00,breakdown began,1",
        "2026-06-02 00:01,breakdown ended,1",
        "2026-06-02 00:02,breakdown ended,1",
        "2026-06-02 00:02,cargo completed,",
        "2026-06-02 00:02,sailed,",
      ],
    )
    expect ["Old counter's", "Cost of", "Rounding", "New counter's"].filter_map(
      it => amount(printed, it)
    ) == ["0.04", "0.00", "-0.01", "0.03"]
  })
}

test "damaged input is counted or refused, and doesn't crash" (
  in_terms: Bool,
  position: u16,
  new_byte: u8?,
) with scenarios {
  var input = copy (if in_terms { sample_terms } else { sample_events }).bytes
  index = Int(position) % input.size
  if new_byte is some(byte) { input[index] = byte } else { input.truncate(index) }
  with_sample(() => {
    write_file(if in_terms { "terms" } else { "events" }, input)
    outcome = run_command("terms events")
    if input.utf8() is none {
      expect outcome.exit_code == 2
    } else if outcome.stdout.is_empty() {
      expect outcome.exit_code == 1
    } else {
      expect outcome.exit_code == 0
    }
  })
}

test "a remark lists notice, holidays by date, the weekend, logged stoppages and then overtime"
    with scenarios {
  week =
    `"weekend": "Fri 12:00 to Mon 08:00", "holiday_hours": "17:00 to 08:00", "unless_used": true`
  with_sample(() => {
    printed = report_at_volos(
      [(`"work_ends_notice": true`, `"work_ends_notice": false`), (`"GR"`, "\"GR\", {week}")],
      [
        "2027-12-25 18:00,arrived,",
        "2027-12-25 18:00,work started,",
        "2027-12-25 18:00,overtime began,3",
        "2027-12-25 18:00,strike began,",
        "2027-12-25 19:00,overtime ended,3",
        "2027-12-25 19:00,strike ended,",
        "2027-12-25 19:00,notice tendered,",
        "2027-12-25 19:00,cargo completed,",
        "2027-12-25 19:00,sailed,",
      ],
    )
    expect printed.contains(
      "  awaiting notice + Christmas Day + Second Day of Christmas + weekend"
        + " + strike (not excepted) + overtime at hatch 3\n"
    )
  })
}
