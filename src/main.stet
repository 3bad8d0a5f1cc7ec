// waiting-clock TERMS EVENTS
//
// Prints the old and the new counters' statements of a ship's time in port, and the cost of each
// interval on which they disagree.
import cli
import io
import system
import ./calls
import ./old_counter { OldCounter }
import ./port_log
import ./report
import ./shadow
import ./terms
import ./voyage

// Counts a ship's time in port with the old counter and the new, and prices their disagreements.
data Options {
  terms: cli.File,   // the contract's terms, in JSON
  events: cli.File,  // the log of port events, in CSV
}

Options is cli.Cli { terms as "TERMS", events as "EVENTS" }

table Trouble | exit_code: u8 {
  refused     | 1
  unreadable  | 2
  output_lost | 3
  old_counter | 4
}

data Failure { trouble: Trouble, message: Text }

fn read_file(file: cli.File) -> Text {
  io.read_text(file.path()) catch e { fail Failure { trouble: :unreadable, message: "{e}" } }
}

fn run(options: Options) {
  // No statement is printed unless the old counter has given all of its own.
  claim before io.write_stdout(_) { shadow.count returned _ }
  claim never uses Stdout except [io.write_stdout]

  // The new statement is the one that was counted before the old counter was asked anything.
  claim before voyage.count(_, _, _) { shadow.count never called }
  claim before report.statement(title, _, _, sheets) {
    if title == "OLD COUNTER" {
      any shadow.count(_, _) returned counted { sheets == counted }
    } else {
      any voyage.count(_, _, _) returned counted { sheets == counted }
    }
  }

  // The bills at the foot of the report come from those same two counts, the right way round.
  claim before report.disagreements(_, _, by_old, by_new) {
    any shadow.count(_, _) returned counted { by_old == counted }
      and any voyage.count(_, _, _) returned counted { by_new == counted }
  }

  // The exceptions and the sharing are those of the terms that were read.
  claim before voyage.count(_, rules, sharing) {
    any terms.read(_) returned read { rules == read.rules() and sharing == read.sharing }
  }

  claim never uses OldCounter except [shadow.count]

  terms_text = read_file(options.terms)
  events_text = read_file(options.events)
  contract = terms.read(terms_text) catch e {
    fail Failure { trouble: :refused, message: "{options.terms}: {e}" }
  }

  log = port_log.read(events_text, contract) catch e {
    fail Failure { trouble: :refused, message: "{options.events}: {e}" }
  }

  gathered = log.map(logged => calls.gather(logged, contract) catch e {
    fail Failure { trouble: :refused, message: "the calendar for {logged.port.name}: {e.reason}" }
  })

  new_sheets = voyage.count(gathered, contract.rules(), contract.sharing)
  old_sheets = shadow.count(log, contract) catch e {
    fail Failure { trouble: :old_counter, message: "the old counter failed: {e}" }
  }

  text = report.heading(contract)
    + report.statement("OLD COUNTER", contract, log, old_sheets)
    + report.statement("NEW COUNTER", contract, log, new_sheets)
    + report.disagreements(contract, log, old_sheets, new_sheets)
  io.write_stdout(text) catch e {
    fail Failure { trouble: :output_lost, message: "the output is incomplete: {e}" }
  }
}

fn main() -> u8 {
  // A failure of the old counter is never taken for success.
  claim if shadow.count failed _ { result == 4 }

  options = cli.read<Options>("waiting-clock") catch e { return cli.report(e) }
  run(options) catch e {
    return io.report(e.trouble.exit_code, "waiting-clock: {system.unquoted_line(e.message)}")
  }

  0
}
