// What happens when the old counter fails, crashes or says something wild.
import sim
import server/scenarios { run_command }
import ./helpers { sample_events, sample_terms }
import ./main { amount, failure, sample_report, with_sample }
import ./timesheet { Pace }

test "if the old counter fails, no statement is printed and the exit code is 4" with scenarios {
  OldCounter.lines.answer_next([])
  with_sample(() => {
    expect run_command("terms events") == failure(
      4,
      "the old counter failed: its statement for Volos doesn't have each minute exactly once",
    )
  })
}

// When Python's process is lost, or its answer doesn't fit its type, the call panics.
table Mishap | message: Str {
  exception  | "MemoryError"
  crash      | "it crashed"
}

type Request = open | receive(Event) | lines

// The real old counter, but for one request.
type Unreliable { mishap: Mishap, at: Request }

fn Unreliable.attempt(self, request: Request) fails glue.LibraryError {
  if request != @at { return }
  if @mishap == :crash { panic("the process ended") }
  fail glue.LibraryError { message: @mishap.message }
}

Unreliable is OldCounter {
  fn open(self, ports: [OldPort], rules: Rules, sharing: Sharing, work_ends_notice: Bool) -> Counter
      fails glue.LibraryError {
    @attempt(:open)
    OldCounter.open(ports, rules, sharing, work_ends_notice)
  }

  fn receive(self, edit counter: Counter, event: Event) fails glue.LibraryError {
    @attempt(:receive(event))
    counter.receive(event)
  }

  fn lines(self, counter: Counter) -> List<Line> fails glue.LibraryError {
    @attempt(:lines)
    counter.lines()
  }
}

test "if the old counter crashes or fails at any call, nothing is printed and the exit code is 4"
    with scenarios {
  var requests: List<Request> = [:open, :lines]
  for logged in port_log.read(sample_events, terms.read(sample_terms)) {
    for event in logged.events { requests.push(:receive(event)) }
  }

  mishap = each(Mishap.all)
  sim.allow_panics(1)
  with OldCounter = Unreliable { mishap, at: each(requests) } {
    with_sample(() => {
      expect run_command("terms events") == failure(4, "the old counter failed: {mishap.message}")
    })
  }
}

fn new_statement(printed: Str) -> Str? {
  (try printed.cut_text("NEW COUNTER").1).cut_text("DISAGREEMENTS").0
}

test "nothing that the old counter says changes the new statement" (
  allowance: Pace,
  demurrage: Pace,
) with scenarios {
  for logged in port_log.read(sample_events, terms.read(sample_terms)) {
    (from, to) = (logged.time_of(:arrived), logged.time_of(:sailed))
    OldCounter.lines.answer_next([
      Line { from, to, allowance, demurrage, left: 0, remark: "made up" },
    ])
  }

  with_sample(() => {
    printed = run_command("terms events").stdout
    expect printed.contains("made up") and new_statement(printed) == new_statement(sample_report)
    expect amount(printed, "New counter's bill") == "28,800.00"
  })
}

test "the Python side refuses overtime, and doesn't pass over it" {
  contract = terms.read(sample_terms)
  var counter = Counter.open(ports(contract), rules(contract), contract.sharing, true)
  overtime = Event { at: 0, happening: each(:began(:overtime), :ended(:overtime)), hatches: [] }
  expect counter.receive(overtime) fails glue.LibraryError {
    message: "ValueError: the old counter doesn't know of this event",
  }
}
