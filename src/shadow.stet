// Runs the old counter on a voyage. Nothing is proved of Python, so its statements are checked
// here.
import tasks
import ./old_counter { Counter, OldCounter }
import ./port_log { LoggedCall }
import ./terms { Terms }
import ./timesheet { Line, Minute, Timesheet }

pub data BrokenStatement { port: Text }

pub BrokenStatement is Shown {
  fn text(self) -> Text {
    "its statement for {@port} doesn't have each minute exactly once"
  }
}

pub data Crashed {}

pub Crashed is Shown {
  fn text(self) -> Text { "it crashed" }
}

// Says that each call has a timesheet, which runs from arrival to sailing.
spec fn has_each_minute(sheets: [Timesheet], log: [LoggedCall]) -> Bool {
  sheets.size == log.size and every at, logged in log {
    logged.times.get(:arrived) == sheets[at].from and logged.times.get(:sailed) == sheets[at].to
  }
}

// Returns the old counter's statement for each call.
pub fn count(log: [LoggedCall], terms: Terms) -> List<Timesheet> {
  claim if succeeds { has_each_minute(result, log) }

  // No failure of the old counter is passed over.
  claim if OldCounter.open failed _ or OldCounter.receive failed _ or OldCounter.lines failed _ {
    fails
  }

  // The old counter is never told of overtime or shifting.
  claim before OldCounter.receive(_, event) {
    event.happening is :reached(_) | :began(:stoppage(_)) | :ended(:stoppage(_))
      and event.happening != :began(:stoppage(:shifting))
      and event.happening != :ended(:stoppage(:shifting))
  }

  claim before OldCounter.open(_, rules, _, _) {
    not rules.exceptions.has(:shifting) and not rules.exceptions_on_demurrage.has(:shifting)
  }

  // A call panics if Python's process is lost, or if its answer doesn't fit its type.
  tasks.isolated(() => replay(log, terms)) catch tasks.StopReport(_) { fail Crashed {} }
}

fn replay(log: [LoggedCall], terms: Terms) -> List<Timesheet> {
  (ports, rules) = (old_counter.ports(terms), old_counter.rules(terms))
  var counter = Counter.open(ports, rules, terms.sharing, terms.work_ends_notice)
  var sheets = List<Timesheet>()
  for logged in log {
    for event in logged.events {
      if old_counter.is_told_of(event) { counter.receive(event) }
    }

    sheet = checked(counter.lines(), logged.time_of(:arrived), logged.time_of(:sailed))
      else fail BrokenStatement { port: logged.port.name }
    sheets.push(sheet)
  }

  sheets
}

// Where the next line has to start, after `count` of them.
spec fn reached(lines: [Line], from: Minute, count: Int) -> Int {
  if count == 0 { from } else { lines[count - 1].to }
}

// Returns none unless the lines run from `from` to `to` with no gap and no overlap.
fn checked(lines: [Line], from: Minute, to: Minute) -> Timesheet? {
  claim (result is not none)
    == (reached(lines, from, lines.size) == to
      and every at, line in lines { line.from == reached(lines, from, at) })
  claim if result is some(sheet) {
    sheet.from == from and sheet.to == to and sheet.lines == lines
  }

  var sheet = Timesheet.new(from)
  for line in lines {
    if line.from != sheet.to { return none }
    sheet.add(line)
  }

  if sheet.to == to { sheet } else { none }
}
