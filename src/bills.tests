// What the command bills and remarks for particular voyages.
import server/scenarios { CommandResult, run_command, write_file }
import ./helpers { log_at_volos, sample_events }
import ./main { amount, run_at_volos, sample_report, with_sample }

fn report_at_volos(edits: [(Str, Str)], rows: [Text]) -> Text {
  outcome = run_at_volos(edits, log_at_volos(rows))
  expect outcome.exit_code == 0
  outcome.stdout
}

test "a cent that rounding leaves over is shown" with scenarios {
  with_sample(() => {
    // A hatch-minute costs 0.4 of a cent. The old counter charges for 9 of them, and the new for 8.
    printed = report_at_volos(
      [("48:00", "0:00"), ("18000.00", "28.80")],
      [
        "2026-06-02 00:00,arrived,",
        "2026-06-02 00:00,notice tendered,",
        "2026-06-02 00:00,work started,",
        "2026-06-02 00:00,breakdown began,1",
        "2026-06-02 00:00,breakdown began,1",
        "2026-06-02 00:01,breakdown ended,1",
        "2026-06-02 00:02,breakdown ended,1",
        "2026-06-02 00:02,cargo completed,",
        "2026-06-02 00:02,sailed,",
      ],
    )
    expect ["Old counter's", "Cost of", "Rounding", "New counter's"].filter_map(
      it => amount(printed, it)
    ) == ["0.04", "0.00", "-0.01", "0.03"]
  })
}

test "a remark lists notice, holidays by date, the weekend, logged stoppages and then overtime"
    with scenarios {
  week =
    `"weekend": "Fri 12:00 to Mon 08:00", "holiday_hours": "17:00 to 08:00", "unless_used": true`
  with_sample(() => {
    printed = report_at_volos(
      [(`"work_ends_notice": true`, `"work_ends_notice": false`), (`"GR"`, "\"GR\", {week}")],
      [
        "2027-12-25 18:00,arrived,",
        "2027-12-25 18:00,work started,",
        "2027-12-25 18:00,overtime began,3",
        "2027-12-25 18:00,strike began,",
        "2027-12-25 19:00,overtime ended,3",
        "2027-12-25 19:00,strike ended,",
        "2027-12-25 19:00,notice tendered,",
        "2027-12-25 19:00,cargo completed,",
        "2027-12-25 19:00,sailed,",
      ],
    )
    expect printed.contains(
      "  awaiting notice + Christmas Day + Second Day of Christmas + weekend"
        + " + strike (not excepted) + overtime at hatch 3\n"
    )
  })
}

// It falls inside rain on a holiday, which the old counter would forget if it were told.
test "overtime shows nowhere at a port whose terms don't count it" with scenarios {
  with_sample(() => {
    rain = "Volos,2026-04-10 09:00,rain began,\n"
    rows =
      "{rain}Volos,2026-04-10 10:00,overtime began,1\nVolos,2026-04-10 11:00,overtime ended,1\n"
    expect sample_events.contains(rain)
    write_file("events", sample_events.replace(rain, rows))
    expect run_command("terms events") == CommandResult { stdout: sample_report }
  })
}

// It falls inside rain on a holiday too.
test "a shift in time that's already let off changes only the new counter's remarks"
    with scenarios {
  with_sample(() => {
    rain = "Volos,2026-04-10 09:00,rain began,\n"
    rows = "{rain}Volos,2026-04-10 10:00,shifting began,\nVolos,2026-04-10 11:00,shifting ended,\n"
    write_file("events", sample_events.replace(rain, rows))
    printed = run_command("terms events").stdout
    expect printed.cut_text("NEW COUNTER").0 == sample_report.cut_text("NEW COUNTER").0
    expect printed.contains("  Good Friday + shifting + rain\n")
    expect amount(printed, "New counter's bill") == "28,800.00"
  })
}

test "a shift on demurrage is charged if the contract doesn't except it there" with scenarios {
  (allowance, shifting, bill) = each(
    ("0:00", "shifting (not excepted)", "4,500.00"),
    ("2:00", "shifting (not excepted)", "3,000.00"),  // runs out just as the shift begins
    ("2:01", "shifting", "1,112.50"),
  )
  exceptions = each(`"rain"`, `"rain", "shifting"`)
  with_sample(() => {
    printed = report_at_volos(
      [("48:00", allowance), (`"rain"`, exceptions)],
      [
        "2027-02-02 06:00,arrived,",
        "2027-02-02 06:00,notice tendered,",
        "2027-02-02 06:00,work started,",
        "2027-02-02 08:00,shifting began,",
        "2027-02-02 10:30,shifting ended,",
        "2027-02-02 12:00,cargo completed,",
        "2027-02-02 12:00,sailed,",
      ],
    )
    expect printed.contains("  {shifting}\n")
    expect amount(printed, "New counter's bill") == bill
  })
}

test "both counters charge for all 25 hours of the day that the clocks go back" with scenarios {
  with_sample(() => {
    printed = report_at_volos(
      [("48:00", "0:00")],
      [
        "2026-10-25 00:00,arrived,",
        "2026-10-25 03:30+03:00,notice tendered,",
        "2026-10-25 03:30+02:00,work started,",
        "2026-10-26 00:00,cargo completed,",
        "2026-10-26 00:00,sailed,",
      ],
    )
    expect amount(printed, "New counter's bill") == "18,750.00"
    expect printed.contains("The counters agree.")
  })
}

test "the old counter doesn't hang or crash if the clocks go back across midnight" with scenarios {
  // These went back from 00:01 to 23:01.
  started = each("2009-10-31 23:30-03:30", "2009-11-01 08:00")
  with_sample(() => {
    printed = report_at_volos(
      [("48:00", "0:00"), ("Europe/Athens", "America/St_Johns")],
      [
        "2009-10-31 23:30-03:30,arrived,",
        "{started},notice tendered,",
        "{started},work started,",
        "2009-11-01 11:30,cargo completed,",
        "2009-11-01 11:30,sailed,",
      ],
    )
    expect amount(printed, "New counter's bill") == "9,000.00"
    expect printed.contains("The counters agree.")
  })
}

test "a sailing on the last day that a log can name is counted" with scenarios {
  with_sample(() => {
    write_file("events", sample_events.replace("2026-04-18 12:30", "9999-12-31 12:30"))
    outcome = run_command("terms events")
    expect outcome.stderr == "" and outcome.exit_code == 0
    expect amount(outcome.stdout, "Old counter's bill") == "25,050.00"
  })
}

type LaterYear = Int where 2027 <= it <= 9999

// This also goes over its time limit if a counter's work grows with the wait.
test "however long the ship waits after her cargo, the bills and the costs are the same" (
  year: LaterYear,
) with scenarios {
  with_sample(() => {
    write_file("events", sample_events.replace("2026-04-18 12:30", "{year}-12-31 23:59"))
    outcome = run_command("terms events")
    expect outcome.stderr == "" and outcome.exit_code == 0
    expect outcome.stdout.cut_text("DISAGREEMENTS").1 == sample_report.cut_text("DISAGREEMENTS").1
  })
}
