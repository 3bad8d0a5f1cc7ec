// The terms that describe a port's working week, and the real minutes that they come to.
import time
import ./port_clock { PortClock }
import ./timesheet { Minute }

const minutes_per_day = 24 * 60
const minutes_per_week = 7 * minutes_per_day
const day_names: [Str] = ["Mon", "Tue", "Wed", "Thu", "Fri", "Sat", "Sun"]

// Minutes on the port's clock since midnight. 24:00 is the end of the day.
pub type TimeOfDay = Int where 0 <= it <= minutes_per_day

// Minutes on the port's clock since Monday began.
pub type TimeOfWeek = Int where 0 <= it < minutes_per_week

// The minutes from `from` up to `to`.
pub data Span { from: Minute, to: Minute }

pub spec fn is_within(spans: [Span], minute: Int) -> Bool {
  any span in spans { span.from <= minute < span.to }
}

// Returns the first minute, at or after `from`, that's in none of the spans.
pub fn first_outside(spans: [Span], from: Minute) -> Minute {
  claim result >= from and not is_within(spans, result)
  claim every minute in from..result { is_within(spans, minute) }

  sorted = spans.sorted_by(span => span.from)
  var first = from
  for at, span in sorted {
    // A span that's been passed can't hold a later `first`, since it began before the one that
    // moved `first` there, and so was already over.
    invariant first >= from and every minute in from..first { is_within(spans, minute) }
    invariant every done in 0..at { not (sorted[done].from <= first < sorted[done].to) }

    if span.from <= first < span.to { first = span.to }
  }

  first
}

// Every week, from `from` until `to` next comes round.
pub data Weekend { from: TimeOfWeek, to: TimeOfWeek } where from != to

pub Weekend is Shown, FromText {
  misfit = "must be two different moments of the week, such as Fri 17:00 to Mon 08:00"

  fn text(self) -> Text { "{show_time_of_week(@from)} to {show_time_of_week(@to)}" }

  fn read(text: Str) -> Weekend? {
    (before, some(after)) = text.cut_text(" to ") else return none
    from = try read_time_of_week(before)
    to = try read_time_of_week(after)
    if from == to { return none }
    Weekend { from, to }
  }
}

// As it's written, whatever the clocks do in it.
pub fn Weekend.minutes(self) -> Int { (@to - @from).floor_mod(minutes_per_week) }

// A longer one is most likely the working week, or a weekend that's written backwards.
pub type ShortWeekend = Weekend where it.minutes() < 96 * 60, "must be shorter than 96 hours"

// Returns the weekends between `first` and `last`, in order.
pub fn Weekend.between(self, clock: PortClock, first: Minute, last: Minute) -> List<Span> {
  repeated(clock, @from, @from + @minutes(), minutes_per_week, first, last)
}

// Two times of day, in either order.
pub data Hours { from: TimeOfDay, to: TimeOfDay }

pub Hours is Shown, FromText {
  misfit = "must be two times from 00:00 to 24:00, with every digit, such as 08:00 to 17:00"

  fn text(self) -> Text { "{show_time_of_day(@from)} to {show_time_of_day(@to)}" }

  fn read(text: Str) -> Hours? {
    (before, some(after)) = text.cut_text(" to ") else return none
    Hours { from: try read_time_of_day(before), to: try read_time_of_day(after) }
  }
}

// Returns when the first time comes on the day before `date`, and the second on the day after.
pub fn Hours.around(self, clock: PortClock, date: time.Date) -> (Int, Int) {
  (clock.reaches(date, @from - minutes_per_day), clock.reaches(date, @to + minutes_per_day))
}

pub type OfficeHours = Hours where it.from < it.to, "must open before they close"

// Returns the times from closing until the next day's opening, between `first` and `last`.
pub fn nights(office: OfficeHours, clock: PortClock, first: Minute, last: Minute) -> List<Span> {
  repeated(clock, office.to, office.from + minutes_per_day, minutes_per_day, first, last)
}

// Repeats the span from `from` to `to`, which are minutes on the clock since Monday began, every
// `period`. Returns those that end after `first` and begin before `last`, but not one that the
// clocks skip altogether.
fn repeated(
  clock: PortClock,
  from: Int,
  to: Int,
  period: Int,
  first: Minute,
  last: Minute,
) -> List<Span> {
  monday = clock.date(first).monday()
  var spans = List<Span>()
  var offset = -period  // The span that began before this Monday may still be going on.
  loop {
    (start, end) = (clock.reaches(monday, offset + from), clock.reaches(monday, offset + to))
    if start >= last { return spans }
    if max(start, first) < end { spans.push(Span { from: Minute(start), to: Minute(end) }) }
    offset += period
  }
}

fn read_time_of_day(text: Str) -> TimeOfDay? {
  (before, some(after)) = text.cut(':') else return none
  if before.size != 2 or after.size != 2 { return none }
  hours = try before.parse_digits(10)
  minutes = try after.parse_digits(10)
  if minutes >= 60 { return none }
  TimeOfDay.of(hours * 60 + minutes)
}

fn show_time_of_day(minutes: TimeOfDay) -> Text {
  "{(minutes / 60).zero_pad(2)}:{(minutes % 60).zero_pad(2)}"
}

// Sun 24:00 is the same moment of the week as Mon 00:00.
fn read_time_of_week(text: Str) -> TimeOfWeek? {
  (name, some(rest)) = text.cut(' ') else return none
  days = try day_names.find(name)
  minutes = try read_time_of_day(rest)
  (days * minutes_per_day + minutes) % minutes_per_week
}

fn show_time_of_week(minutes: TimeOfWeek) -> Text {
  "{day_names[minutes / minutes_per_day]} {show_time_of_day(minutes % minutes_per_day)}"
}
