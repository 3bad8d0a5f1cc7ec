// Stretches of time.
import ./timesheet { Minute }

// The minutes from `from` up to `to`. These aren't Minutes, since the hours around a date at the
// start of 1970 begin before the first of those.
pub data Span { from: Int, to: Int }

pub spec fn Span.covers(self, minute: Int) -> Bool { @from <= minute < @to }

pub spec fn is_within(spans: [Span], minute: Int) -> Bool {
  any span in spans { span.covers(minute) }
}

// Returns the first minute, at or after `from`, that's in none of the spans.
pub fn first_outside(spans: [Span], from: Minute) -> Minute {
  claim result >= from and not is_within(spans, result)
  claim every minute in from..result { is_within(spans, minute) }

  sorted = spans.sorted_by(span => span.from)
  var first = from
  for at, span in sorted {
    // A span that's been passed can't hold a later `first`, since it began before the one that
    // moved `first` there, and so was already over.
    invariant first >= from and every minute in from..first { is_within(spans, minute) }
    invariant every done in 0..at { not sorted[done].covers(first) }

    if span.from <= first < span.to { first = Minute(span.to) }
  }

  first
}
