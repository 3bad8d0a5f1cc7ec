// These tests run the real main, with the real Python, on a simulated machine. The helpers here
// also serve bills.tests, refusals.tests, old_counter.tests and generated.tests.
import server/scenarios { CommandResult, run_command, start_command, write_file }
import ./helpers { sample_events, sample_terms }

pub const sample_report: Str = embed "../sample/report.txt"

// Each folder has the terms and the log of a voyage, and the report that the owner expects.
const cases: [(Str, [u8])] = embed "../test/cases/"

pub fn with_sample(scene: fn()) {
  files: [(Str, [u8])] = [("terms", sample_terms.bytes), ("events", sample_events.bytes)]
  scenarios.run(main, autostart: false, files: files, scene)
}

pub fn with_cases(scene: fn()) { scenarios.run(main, autostart: false, files: cases, scene) }

pub fn failure(exit_code: u8, message: Str) -> CommandResult {
  CommandResult { exit_code, stderr: "waiting-clock: {message}\n" }
}

// Returns the sample's terms for Volos alone, edited.
fn terms_for_volos(edits: [(Str, Str)]) -> Text {
  var edited =
    sample_terms.lines().filter(line => not line.contains("Ravenna")).join("\n").replace("},", "}")
  for (was, now) in edits { edited = edited.replace(was, now) }
  edited
}

pub fn run_at_volos(edits: [(Str, Str)], log: Str) -> CommandResult {
  write_file("terms", terms_for_volos(edits))
  write_file("events", log)
  run_command("terms events")
}

// Returns the last word of the report's line that begins this way.
pub fn amount(printed: Str, label: Str) -> Text? {
  line = try printed.lines().first_where(it => it.starts_with(label))
  try line.cut_last(' ').1
}

test "the sample's report" with scenarios {
  with_sample(() => {
    expect run_command("terms events") == CommandResult { stdout: sample_report }
  })
}

test "the owner's cases print their reports" with scenarios {
  folder = each(cases.filter_map(((name, _)) => name.strip_suffix("/report.txt")))
  with_cases(() => {
    outcome = run_command("{folder}/terms.json {folder}/events.csv")
    expect outcome.exit_code == 0 and outcome.stderr == ""
    expect outcome.stdout == scenarios.read_file("{folder}/report.txt")
  })
}

test "a wrong command line exits with 2" with scenarios {
  with_sample(() => {
    for arguments in ["", "terms", "terms events more"] {
      outcome = run_command(arguments)
      expect outcome.exit_code == 2 and outcome.stdout == ""
    }
  })
}

test "a reader that goes away is reported" with scenarios {
  with_sample(() => {
    process = start_command("terms events")
    process.close_output()
    expect process.wait_for_exit(1m) == 3
  })
}
