import glue
import ./helpers { sample_events, sample_terms }
import ./port_log
import ./terms

// Lists the old counter's lines at Volos, whose five hatches all count unless they're deducted.
fn old_lines() -> List<Text> {
  contract = terms.read(sample_terms)
  count(port_log.read(sample_events, contract), contract)[0].lines
    .map(line => "{line.minutes() / 60}h at {line.allowance}: {line.remark}")
}

test "the old counter forgets a breakdown once rain has come and gone" {
  expect old_lines()[2..5]
    == ["3h at 3: less 2/5 breakdown", "2h at 0: less rain", "12h at 5: time counts"]
}

test "the old counter deducts rain on a holiday twice" {
  expect old_lines()[6] == "8h at -5: less Good Friday, less rain"
}

fn is_accepted(spans: [(Minute, Minute)]) -> Bool {
  lines =
    spans.map(((from, to)) => Line { from, to, allowance: 0, demurrage: 1, left: 0, remark: "" })
  checked(lines, 10, 30) is not none
}

test "a statement that misses a minute, or has one twice, is refused" {
  expect is_accepted([(10, 20), (20, 30)])
  expect not is_accepted([(10, 20), (21, 30)]) and not is_accepted([(10, 20), (19, 30)])
  expect not is_accepted([(11, 30)]) and not is_accepted([(10, 31)]) and not is_accepted([])
}

test "a failure of the old counter is passed on" {
  contract = terms.read(sample_terms)
  var log = port_log.read(sample_events, contract)
  _ = log[0].events.remove(0)
  expect count(log, contract) fails glue.LibraryError {
    message: "ValueError: tendered while the ship is at sea",
  }
}
