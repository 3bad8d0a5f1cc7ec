// A port's local time. People write and read that, but time is counted in real minutes, so that
// none is lost or counted twice when the clocks change.
import time
import tzdata
import zone
import ./timesheet { Minute }

pub type PortClock { name: Text, time_zone: zone.Zone }

pub PortClock is Shown, FromText {
  misfit = "must be a time zone, such as Europe/Athens"

  fn text(self) -> Text { @name }
  fn read(name: Str) -> PortClock? { PortClock { name, time_zone: try tzdata.load(name) } }
}

// Returns the zone as a TZif file, so that Python changes its clocks at the same moments.
pub fn PortClock.tzif(self) -> List<u8> {
  tzdata.tzif(@name) else panic("the zone was loaded by this name")
}

pub table BadTime | message: Str {
  malformed       | "a time must look like 2026-04-09 14:30"
  too_early       | "that time is too long ago"
  too_late        | "that time is too far ahead"
  skipped         | "the port's clocks skipped that time"
  repeated        | "the port's clocks showed that time twice, so add its offset, as in 03:30+02:00"
  wrong_offset    | "the offset must be the port's own at that time, or UTC's, as in Z or +00:00"
}

fn moment(minute: Minute) -> Moment { Moment.from_seconds(minute * 60) }

// Returns none before 1970, or in a zone that was still some seconds off a whole minute.
fn whole_minute(at: Moment) -> Minute? {
  if at.seconds() % 60 != 0 { return none }
  Minute.of(at.seconds() / 60)
}

// zone.parse lets a number be short, so it would read a mistyped 14:3 as 14:03.
fn has_every_digit(text: Str) -> Bool {
  shape = text.bytes.map(byte => if byte.is_digit() { '0' } else { byte })
  shape.starts_with("0000-00-00 00:00")
}

// Reads a local time, or a time with the port's own offset or UTC's. Any other offset is a slip,
// such as the range 10:00-10:30.
pub fn PortClock.parse(self, text: Str) -> Minute {
  if not has_every_digit(text) { fail BadTime.malformed }

  parsed = zone.parse("%Y-%m-%d %H:%M", text)
    else zone.parse("%Y-%m-%d %H:%M%z", text)
    else fail BadTime.malformed
  at = match parsed.moment_in(@time_zone) {
    :unique(only) => only
    :ambiguous(_, _) => fail BadTime.repeated
    :skipped(_, _) => fail BadTime.skipped
  }

  if parsed.offset is some(offset) {
    // UTC has no minus sign, since 23:00-00:00 is a range.
    is_right = if offset == 0 {
      text.ends_with("Z") or text.contains("+")
    } else {
      offset == @time_zone.offset_at(at).seconds
    }

    if not is_right { fail BadTime.wrong_offset }
  }

  minute = whole_minute(at) else fail BadTime.too_early

  // The zone library's clocks stop at the end of the year 9999, so a later time can't be shown.
  if @time_zone.to_local(at) == @time_zone.to_local(at + 1s) { fail BadTime.too_late }
  minute
}

// Adds the offset to a time that the clocks showed twice.
pub fn PortClock.show(self, minute: Minute) -> Text {
  at = moment(minute)
  is_repeated = @time_zone.to_moment(@time_zone.to_local(at)) is :ambiguous(_, _)
  @time_zone.format(if is_repeated { "%a %d %b %H:%M%:z" } else { "%a %d %b %H:%M" }, at)
}

pub fn PortClock.date(self, minute: Minute) -> time.Date {
  @time_zone.to_local(moment(minute)).date
}

// Returns when a date in the holiday calendar's years begins and ends.
pub fn PortClock.day(self, date: time.Date) -> (Minute, Minute) {
  next = date.plus_days(1) else panic("the calendar ends long before the year 9999")
  (@midnight(date), @midnight(next))
}

fn PortClock.midnight(self, date: time.Date) -> Minute {
  whole_minute(@time_zone.start_of_day(date)) else panic("the calendar begins long after 1970")
}

// Returns the first minute in which the clock has reached or passed the time that's `minutes` from
// 00:00 on `date`, by its face. That time may be on another date, and even before 1970.
pub fn PortClock.reaches(self, date: time.Date, minutes: Int) -> Int {
  shown = date.start_of_day() + 1m * minutes

  // No clock is a day from UTC. From there, follow it through each change that comes in the way.
  var since = shown - 24h
  loop {
    at = max(since, shown - 1s * @time_zone.offset_at(since).seconds)
    if @time_zone.next_change(since) is some(change) and change <= at {
      since = change
    } else {
      return at.seconds().ceil_div(60)
    }
  }
}

fn athens() -> PortClock { PortClock.read("Europe/Athens") else panic("that's a zone") }

test "a local time reads back" {
  minute = athens().parse("2026-04-09 01:30")
  expect athens().show(minute) == "Thu 09 Apr 01:30" and "{athens().date(minute)}" == "2026-04-09"
  expect minute == athens().parse("2026-04-08 22:30+00:00")
}

test "the days on which the clocks change have 23 and 25 hours" {
  (date, hours) = each(("2026-03-29 12:00", 23), ("2026-10-25 12:00", 25))
  (start, end) = athens().day(athens().date(athens().parse(date)))
  expect end - start == hours * 60
}

test "each day of a year runs from one local midnight to the next" {
  name = each("Asia/Nicosia", "Europe/Athens", "Europe/Berlin", "Europe/Rome")
  clock = PortClock.read(name) else panic("that's a zone")
  year = each(2000, 2026, 2099)
  first = time.Date { year, month: 1, day: 1 }
  var midnight = clock.parse("{first} 00:00")
  for date in first.through(time.Date { year, month: 12, day: 31 }) {
    (start, end) = clock.day(date)
    expect start == midnight and clock.show(end).ends_with(" 00:00")
    expect clock.date(start) == date and clock.date(end - 1) == date
    midnight = end
  }
}

test "a time is reached in the first minute that shows it or a later one" {
  (name, day) = each(
    ("Europe/Athens", "2027-03-28"),
    ("Europe/Athens", "2027-10-31"),
    ("Europe/Berlin", "2099-10-25"),
    ("America/St_Johns", "2009-11-01"),     // back across midnight
    ("America/Sao_Paulo", "2017-10-15"),    // forward from midnight
    ("Australia/Lord_Howe", "2027-04-04"),  // back by half an hour
    ("Pacific/Apia", "2011-12-30"),         // forward by a whole day
  )
  clock = PortClock.read(name) else panic("that's a zone")
  date = time.Date.parse(day) else panic("that's a date")
  var minute = Minute(date.day_number() * 1440 - 3 * 1440)
  for minutes in -1440..=2880 {
    wanted = date.start_of_day() + 1m * minutes
    loop {
      local = clock.time_zone.to_local(moment(minute))
      if local.date.at(local.time) >= wanted { break }
      minute += 1
    }

    expect clock.reaches(date, minutes) == minute
  }
}

test "a zone's time is refused while it was some seconds off a whole minute" {
  monrovia = PortClock.read("Africa/Monrovia") else panic("that's a zone")
  expect monrovia.parse("1971-06-01 12:00") fails BadTime.too_early
}

test "a time that isn't exactly one minute is refused" {
  expect athens().parse("2026-03-29 03:30") fails BadTime.skipped
  expect athens().parse("2026-10-25 03:30") fails BadTime.repeated
  expect athens().show(athens().parse("2026-10-25 03:30+02:00")) == "Sun 25 Oct 03:30+02:00"
  expect athens().parse("1969-01-01 00:00") fails BadTime.too_early
  expect athens().parse(
    each("", "2026-04-09", "2026-02-30 10:00", "2026-04-09 10:00:30")
  ) fails BadTime.malformed
}

// From 2000 to 2099.
type Counted = Minute where 15_778_080 <= it < 68_374_080

test "a time that has lost a character is never read as another time" (minute: Counted) {
  written = athens().time_zone.format(each("%F %R", "%F %R%:z"), moment(minute))
  for lost in 0..written.size {
    read = athens().parse(written[..lost] + written[lost + 1..]) catch _ { continue }
    expect read == minute
  }
}

test "a time is refused if its offset takes the port's clock past the year 9999" {
  (name, late) =
    each(("Europe/Athens", "9999-12-31 22:00Z"), ("America/St_Johns", "9999-12-31 20:30-03:30"))
  clock = PortClock.read(name) else panic("that's a zone")
  expect clock.show(clock.parse("9999-12-31 20:29")) == "Fri 31 Dec 20:29"
  expect clock.parse(late) fails BadTime.too_late

  foreign_offset = each("9999-12-31 23:59-12:00", "9999-12-31 23:00-05:00")
  expect clock.parse(foreign_offset) fails BadTime.wrong_offset
}

test "a time on the last day is refused, or is shown as the moment that it was" {
  (name, own) = each(("Europe/Athens", "+02:00"), ("America/St_Johns", "-03:30"))
  clock = PortClock.read(name) else panic("that's a zone")
  face = "9999-12-31 {each(0..24).zero_pad(2)}:58"
  for wrong in ["-12:00", "+14:00"] { expect clock.parse(face + wrong) fails BadTime.wrong_offset }

  written = face + each("", "Z", own)
  minute = clock.parse(written) catch :too_late { return }
  [_, day, _, shown] = clock.show(minute).words().list() else panic("a time has four words")
  expect clock.parse("9999-12-{day} {shown}") == minute
}
