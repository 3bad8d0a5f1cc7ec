// A port's local time. People write and read that, but time is counted in real minutes, so that
// none is lost or counted twice when the clocks change.
import time
import tzdata
import zone
import ./spans { Span }
import ./timesheet { Minute }

pub type PortClock { name: Text, time_zone: zone.Zone }

pub PortClock is Shown, FromText {
  misfit = "must be a time zone, such as Europe/Athens"

  fn text(self) -> Text { @name }
  fn read(name: Str) -> PortClock? { PortClock { name, time_zone: try tzdata.load(name) } }
}

// Returns the zone as a TZif file, so that Python changes its clocks at the same moments.
pub fn PortClock.tzif(self) -> List<u8> {
  tzdata.tzif(@name) else panic("the zone was loaded by this name")
}

pub table BadTime | message: Str {
  malformed       | "a time must look like 2026-04-09 14:30"
  too_early       | "that time is too long ago"
  too_late        | "that time is too far ahead"
  skipped         | "the port's clocks skipped that time"
  repeated        | "the port's clocks showed that time twice, so add its offset, as in 03:30+02:00"
  wrong_offset    | "the offset must be the port's own at that time, or UTC's, as in Z or +00:00"
}

fn moment(minute: Minute) -> Moment { Moment.from_seconds(minute * 60) }

// Returns none before 1970, or in a zone that was still some seconds off a whole minute.
fn whole_minute(at: Moment) -> Minute? {
  if at.seconds() % 60 != 0 { return none }
  Minute.of(at.seconds() / 60)
}

// zone.parse lets a number be short, so it would read a mistyped 14:3 as 14:03.
fn has_every_digit(text: Str) -> Bool {
  shape = text.bytes.map(byte => if byte.is_digit() { '0' } else { byte })
  shape.starts_with("0000-00-00 00:00")
}

// Reads a local time, or a time with the port's own offset or UTC's. Any other offset is a slip,
// such as the range 10:00-10:30.
pub fn PortClock.parse(self, text: Str) -> Minute {
  if not has_every_digit(text) { fail BadTime.malformed }

  parsed = zone.parse("%Y-%m-%d %H:%M", text)
    else zone.parse("%Y-%m-%d %H:%M%z", text)
    else fail BadTime.malformed
  at = match parsed.moment_in(@time_zone) {
    :unique(only) => only
    :ambiguous(_, _) => fail BadTime.repeated
    :skipped(_, _) => fail BadTime.skipped
  }

  if parsed.offset is some(offset) {
    // UTC has no minus sign, since 23:00-00:00 is a range.
    is_right = if offset == 0 {
      text.ends_with("Z") or text.contains("+")
    } else {
      offset == @time_zone.offset_at(at).seconds
    }

    if not is_right { fail BadTime.wrong_offset }
  }

  minute = whole_minute(at) else fail BadTime.too_early

  // The zone library's clocks stop at the end of the year 9999, so a later time can't be shown.
  if @time_zone.to_local(at) == @time_zone.to_local(at + 1s) { fail BadTime.too_late }
  minute
}

// Adds the offset to a time that the clocks showed twice.
pub fn PortClock.show(self, minute: Minute) -> Text {
  at = moment(minute)
  is_repeated = @time_zone.to_moment(@time_zone.to_local(at)) is :ambiguous(_, _)
  @time_zone.format(if is_repeated { "%a %d %b %H:%M%:z" } else { "%a %d %b %H:%M" }, at)
}

pub fn PortClock.date(self, minute: Minute) -> time.Date {
  @time_zone.to_local(moment(minute)).date
}

// Returns when a date in the holiday calendar's years begins and ends.
pub fn PortClock.day(self, date: time.Date) -> Span {
  next = date.plus_days(1) else panic("the calendar ends long before the year 9999")
  Span { from: @midnight(date), to: @midnight(next) }
}

fn PortClock.midnight(self, date: time.Date) -> Minute {
  whole_minute(@time_zone.start_of_day(date)) else panic("the calendar begins long after 1970")
}

// Returns the first minute in which the clock has reached or passed the time that's `minutes` from
// 00:00 on `date`, by its face. That time may be on another date, and even before 1970.
pub fn PortClock.reaches(self, date: time.Date, minutes: Int) -> Int {
  shown = date.start_of_day() + 1m * minutes

  // No clock is a day from UTC. From there, follow it through each change that comes in the way.
  var since = shown - 24h
  loop {
    at = max(since, shown - 1s * @time_zone.offset_at(since).seconds)
    if @time_zone.next_change(since) is some(change) and change <= at {
      since = change
    } else {
      return at.seconds().ceil_div(60)
    }
  }
}
