import ./helpers { athens, clock_in }

test "a local time reads back" {
  minute = athens().parse("2026-04-09 01:30")
  expect athens().show(minute) == "Thu 09 Apr 01:30" and "{athens().date(minute)}" == "2026-04-09"
  expect minute == athens().parse("2026-04-08 22:30+00:00")
}

test "the days on which the clocks change have 23 and 25 hours" {
  (date, hours) = each(("2026-03-29 12:00", 23), ("2026-10-25 12:00", 25))
  day = athens().day(athens().date(athens().parse(date)))
  expect day.to - day.from == hours * 60
}

test "each day of a year runs from one local midnight to the next" {
  name = each("Asia/Nicosia", "Europe/Athens", "Europe/Berlin", "Europe/Rome")
  clock = clock_in(name)
  year = each(2000, 2026, 2099)
  first = time.Date { year, month: 1, day: 1 }
  var midnight = clock.parse("{first} 00:00")
  for date in first.through(time.Date { year, month: 12, day: 31 }) {
    day = clock.day(date)
    (start, end) = (Minute(day.from), Minute(day.to))
    expect start == midnight and clock.show(end).ends_with(" 00:00")
    expect clock.date(start) == date and clock.date(end - 1) == date
    midnight = end
  }
}

test "a time is reached in the first minute that shows it or a later one" {
  (name, day) = each(
    ("Europe/Athens", "2027-03-28"),
    ("Europe/Athens", "2027-10-31"),
    ("Europe/Berlin", "2099-10-25"),
    ("America/St_Johns", "2009-11-01"),     // back across midnight
    ("America/Sao_Paulo", "2017-10-15"),    // forward from midnight
    ("Australia/Lord_Howe", "2027-04-04"),  // back by half an hour
    ("Pacific/Apia", "2011-12-30"),         // forward by a whole day
  )
  clock = clock_in(name)
  date = time.Date.parse(day) else panic("that's a date")
  var minute = Minute(date.day_number() * 1440 - 3 * 1440)
  for minutes in -1440..=2880 {
    wanted = date.start_of_day() + 1m * minutes
    loop {
      local = clock.time_zone.to_local(moment(minute))
      if local.date.at(local.time) >= wanted { break }
      minute += 1
    }

    expect clock.reaches(date, minutes) == minute
  }
}

test "a zone's time is refused while it was some seconds off a whole minute" {
  monrovia = clock_in("Africa/Monrovia")
  expect monrovia.parse("1971-06-01 12:00") fails BadTime.too_early
}

test "a time that isn't exactly one minute is refused" {
  expect athens().parse("2026-03-29 03:30") fails BadTime.skipped
  expect athens().parse("2026-10-25 03:30") fails BadTime.repeated
  expect athens().show(athens().parse("2026-10-25 03:30+02:00")) == "Sun 25 Oct 03:30+02:00"
  expect athens().parse("1969-01-01 00:00") fails BadTime.too_early
  expect athens().parse(
    each("", "2026-04-09", "2026-02-30 10:00", "2026-04-09 10:00:30")
  ) fails BadTime.malformed
}

// A minute in the calendar's years, from 2000 to 2099.
type CalendarMinute = Minute where 15_778_080 <= it < 68_374_080

test "a time that has lost a character is never read as another time" (minute: CalendarMinute) {
  written = athens().time_zone.format(each("%F %R", "%F %R%:z"), moment(minute))
  for lost in 0..written.size {
    read = athens().parse(written[..lost] + written[lost + 1..]) catch _ { continue }
    expect read == minute
  }
}

test "a time is refused if its offset takes the port's clock past the year 9999" {
  (name, late) =
    each(("Europe/Athens", "9999-12-31 22:00Z"), ("America/St_Johns", "9999-12-31 20:30-03:30"))
  clock = clock_in(name)
  expect clock.show(clock.parse("9999-12-31 20:29")) == "Fri 31 Dec 20:29"
  expect clock.parse(late) fails BadTime.too_late

  foreign_offset = each("9999-12-31 23:59-12:00", "9999-12-31 23:00-05:00")
  expect clock.parse(foreign_offset) fails BadTime.wrong_offset
}

test "a time on the last day is refused, or is shown as the moment that it was" {
  (name, own) = each(("Europe/Athens", "+02:00"), ("America/St_Johns", "-03:30"))
  clock = clock_in(name)
  face = "9999-12-31 {each(0..24).zero_pad(2)}:58"
  for wrong in ["-12:00", "+14:00"] { expect clock.parse(face + wrong) fails BadTime.wrong_offset }

  written = face + each("", "Z", own)
  minute = clock.parse(written) catch :too_late { return }
  [_, day, _, shown] = clock.show(minute).words().list() else panic("a time has four words")
  expect clock.parse("9999-12-{day} {shown}") == minute
}

fn PortClock.try_parse(self, text: Str) -> Minute? {
  @parse(text) catch _ { none }
}

// Writes the minute as each clock that's a whole number of quarter hours from UTC would show it.
fn check_every_offset(clock: PortClock, minute: Minute) {
  true_faces = [
    clock.time_zone.format("%F %R", moment(minute)),
    zone.format("%F %R", moment(minute)),
  ]
  for quarters in -95..=95 {
    offset = zone.Offset { seconds: quarters * 900, name: "" }
    is_true = true_faces.has(offset.format("%F %R", moment(minute)))
    for pattern in ["%F %R%:z", "%F %R%z"] {
      written = offset.format(pattern, moment(minute))
      expect (written, clock.try_parse(written)) == (written, if is_true { minute } else { none })
    }
  }
}

test "a time with an offset is read just when the port's clock or UTC showed it" (
  minute: CalendarMinute,
  place: u16,
) {
  names = tzdata.names()
  name = each("Europe/Athens", names[Int(place) % names.size])
  check_every_offset(clock_in(name), minute)
}

test "an offset is the port's own only until the minute that its clocks change" {
  name = each("Europe/Rome", "Europe/London", "America/St_Johns", "Australia/Lord_Howe")
  clock = clock_in(name)
  since = clock.parse(each("2027-01-01 00:00", "2027-07-01 00:00"))
  change = clock.time_zone.next_change(moment(since)) else panic("its clocks change twice a year")
  check_every_offset(clock, Minute(change.seconds() / 60 + each(-60, -1, 0, 59)))
}

test "no range of times is read at a port whose clocks aren't behind UTC" (start: CalendarMinute) {
  clock = clock_in(each("Europe/Athens", "Europe/London"))
  for end in 0..=24 * 60 {
    for pattern in ["%R", "%H%M", "%H"] {
      range = "{clock.time_zone.format("%F %R", moment(start))}-{zone.format(pattern, moment(end))}"
      expect (range, clock.try_parse(range)) == (range, none)
    }
  }
}
