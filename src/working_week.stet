// The terms that describe a port's working week, and the real minutes that they come to.
import time
import ./port_clock { PortClock }
import ./spans { Span }
import ./timesheet { Minute }

const minutes_per_day = 24 * 60
const minutes_per_week = 7 * minutes_per_day
const day_names: [Str] = ["Mon", "Tue", "Wed", "Thu", "Fri", "Sat", "Sun"]

// Minutes on the port's clock since midnight. 24:00 is the end of the day.
pub type TimeOfDay = Int where 0 <= it <= minutes_per_day

// Minutes on the port's clock since Monday began.
pub type TimeOfWeek = Int where 0 <= it < minutes_per_week

// Every week, from `from` until `to` next comes round.
pub data Weekend { from: TimeOfWeek, to: TimeOfWeek } where from != to

pub Weekend is Shown, FromText {
  misfit = "must be two different moments of the week, such as Fri 17:00 to Mon 08:00"

  fn text(self) -> Text { "{show_time_of_week(@from)} to {show_time_of_week(@to)}" }

  fn read(text: Str) -> Weekend? {
    (before, some(after)) = text.cut_text(" to ") else return none
    from = try read_time_of_week(before)
    to = try read_time_of_week(after)
    if from == to { return none }
    Weekend { from, to }
  }
}

// As it's written, whatever the clocks do in it.
pub fn Weekend.minutes(self) -> Int { (@to - @from).floor_mod(minutes_per_week) }

// A longer one is most likely the working week, or a weekend that's written backwards.
pub type ShortWeekend = Weekend where it.minutes() < 96 * 60, "must be shorter than 96 hours"

// Returns the weekends between `first` and `last`, in order.
pub fn Weekend.between(self, clock: PortClock, first: Minute, last: Minute) -> List<Span> {
  repeated(clock, @from, @from + @minutes(), minutes_per_week, first, last)
}

// Two times of day, in either order.
pub data Hours { from: TimeOfDay, to: TimeOfDay }

pub Hours is Shown, FromText {
  misfit = "must be two times from 00:00 to 24:00, with every digit, such as 08:00 to 17:00"

  fn text(self) -> Text { "{show_time_of_day(@from)} to {show_time_of_day(@to)}" }

  fn read(text: Str) -> Hours? {
    (before, some(after)) = text.cut_text(" to ") else return none
    Hours { from: try read_time_of_day(before), to: try read_time_of_day(after) }
  }
}

// Returns when the first time comes on the day before `date`, and the second on the day after.
pub fn Hours.around(self, clock: PortClock, date: time.Date) -> Span {
  Span {
    from: clock.reaches(date, @from - minutes_per_day),
    to: clock.reaches(date, @to + minutes_per_day),
  }
}

pub type OfficeHours = Hours where it.from < it.to, "must open before they close"

// Returns the times from closing until the next day's opening, between `first` and `last`.
pub fn nights(office: OfficeHours, clock: PortClock, first: Minute, last: Minute) -> List<Span> {
  repeated(clock, office.to, office.from + minutes_per_day, minutes_per_day, first, last)
}

// Repeats the span from `from` to `to`, which are minutes on the clock since Monday began, every
// `period`. Returns those that end after `first` and begin before `last`, but not one that the
// clocks skip altogether.
fn repeated(
  clock: PortClock,
  from: Int,
  to: Int,
  period: Int,
  first: Minute,
  last: Minute,
) -> List<Span> {
  monday = clock.date(first).monday()
  var spans = List<Span>()
  var offset = -period  // The span that began before this Monday may still be going on.
  loop {
    span = Span {
      from: clock.reaches(monday, offset + from),
      to: clock.reaches(monday, offset + to),
    }

    if span.from >= last { return spans }
    if max(span.from, first) < span.to { spans.push(span) }
    offset += period
  }
}

fn read_time_of_day(text: Str) -> TimeOfDay? {
  (before, some(after)) = text.cut(':') else return none
  if before.size != 2 or after.size != 2 { return none }
  hours = try before.parse_digits(10)
  minutes = try after.parse_digits(10)
  if minutes >= 60 { return none }
  TimeOfDay.of(hours * 60 + minutes)
}

fn show_time_of_day(minutes: TimeOfDay) -> Text {
  "{(minutes / 60).zero_pad(2)}:{(minutes % 60).zero_pad(2)}"
}

// Sun 24:00 is the same moment of the week as Mon 00:00.
fn read_time_of_week(text: Str) -> TimeOfWeek? {
  (name, some(rest)) = text.cut(' ') else return none
  days = try day_names.find(name)
  minutes = try read_time_of_day(rest)
  (days * minutes_per_day + minutes) % minutes_per_week
}

fn show_time_of_week(minutes: TimeOfWeek) -> Text {
  "{day_names[minutes / minutes_per_day]} {show_time_of_day(minutes % minutes_per_day)}"
}
