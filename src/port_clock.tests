fn PortClock.try_parse(self, text: Str) -> Minute? {
  @parse(text) catch _ { none }
}

// Writes the minute as each clock that's a whole number of quarter hours from UTC would show it.
fn check_every_offset(clock: PortClock, minute: Minute) {
  true_faces = [
    clock.time_zone.format("%F %R", moment(minute)),
    zone.format("%F %R", moment(minute)),
  ]
  for quarters in -95..=95 {
    offset = zone.Offset { seconds: quarters * 900, name: "" }
    is_true = true_faces.has(offset.format("%F %R", moment(minute)))
    for pattern in ["%F %R%:z", "%F %R%z"] {
      written = offset.format(pattern, moment(minute))
      expect (written, clock.try_parse(written)) == (written, if is_true { minute } else { none })
    }
  }
}

test "a time with an offset is read just when the port's clock or UTC showed it" (
  minute: Counted,
  place: u16,
) {
  names = tzdata.names()
  name = each("Europe/Athens", names[Int(place) % names.size])
  check_every_offset(PortClock.read(name) else panic("that's a zone"), minute)
}

test "an offset is the port's own only until the minute that its clocks change" {
  name = each("Europe/Rome", "Europe/London", "America/St_Johns", "Australia/Lord_Howe")
  clock = PortClock.read(name) else panic("that's a zone")
  since = clock.parse(each("2027-01-01 00:00", "2027-07-01 00:00"))
  change = clock.time_zone.next_change(moment(since)) else panic("its clocks change twice a year")
  check_every_offset(clock, Minute(change.seconds() / 60 + each(-60, -1, 0, 59)))
}

test "no range of times is read at a port whose clocks aren't behind UTC" (start: Counted) {
  clock = PortClock.read(each("Europe/Athens", "Europe/London")) else panic("that's a zone")
  for end in 0..=24 * 60 {
    for pattern in ["%R", "%H%M", "%H"] {
      range = "{clock.time_zone.format("%F %R", moment(start))}-{zone.format(pattern, moment(end))}"
      expect (range, clock.try_parse(range)) == (range, none)
    }
  }
}
