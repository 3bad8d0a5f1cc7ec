// These tests run the real main, with the real Python, on a simulated machine.
import server/scenarios { CommandResult, run_command, start_command, write_file }

const sample_terms: Str = embed "../sample/terms.json"
const sample_events: Str = embed "../sample/events.csv"
const sample_report: Str = embed "../sample/report.txt"

fn with_sample(scene: fn()) {
  files: [(Str, [u8])] = [("terms", sample_terms.bytes), ("events", sample_events.bytes)]
  scenarios.run(main, autostart: false, files: files, scene)
}

fn failure(exit_code: u8, message: Str) -> CommandResult {
  CommandResult { exit_code, stderr: "waiting-clock: {message}\n" }
}

test "the sample's report" with scenarios {
  with_sample(() => {
    expect run_command("terms events") == CommandResult { stdout: sample_report }
  })
}

test "bad input prints no statement, and says where it's wrong" with scenarios {
  with_sample(() => {
    expect run_command("terms nothing") == failure(2, `"nothing": no such file or folder`)

    write_file("bad", sample_terms.replace(`"hatches": 5`, `"hatches": 0`))
    expect run_command("bad events") == failure(1, `bad: "hatches": must be 1 to 100`)

    write_file("bad", sample_events.replace("rain began", "fog"))
    expect run_command("terms bad") == failure(1, "bad: line 6: 'fog' isn't an event")

    write_file("bad", sample_terms.replace(`"IT"`, `"FR"`))
    expect run_command("bad events") == failure(
      1,
      "the calendar for Ravenna: ValueError: no calendar for FR, only for CY, DE, GR, IT",
    )
  })
}

test "a reader that goes away is reported" with scenarios {
  with_sample(() => {
    process = start_command("terms events")
    process.close_output()
    expect process.wait_for_exit(1m) == 3
  })
}
