import ./helpers { athens }

fn shown(spans: [Span]) -> List<Text> {
  spans.map(span => "{athens().show(Minute(span.from))} to {athens().show(Minute(span.to))}")
}

fn weekends(written: Str, first: Str, last: Str) -> List<Text> {
  weekend = Weekend.read(written) else panic("not a weekend")
  shown(weekend.between(athens(), athens().parse(first), athens().parse(last)))
}

test "a weekend reads back" (weekend: Weekend) { expect Weekend.read("{weekend}") == weekend }

test "a weekend in any other form is refused" {
  end = each(
    "",
    "Mon",
    "08:00",
    "Mon 8:00",
    "Mon 08:0",
    "Mon 008:00",
    "Mon +8:00",
    "Mon 08:60",
    "Mon 24:01",
    "Mon 08:00:00",
    "mon 08:00",
    "Monday 08:00",
    "Mon  08:00",
    " Mon 08:00",
    "Mon 08:00 ",
    "Mon 08:00 to Tue 08:00",
  )
  expect Weekend.read(each("Fri 17:00 to {end}", "{end} to Fri 17:00")) is none
  expect Weekend.read(each("", "Fri 17:00", "Fri 17:00 - Mon 08:00", "17:00 to 08:00")) is none
}

test "a weekend whose ends are the same moment of the week is refused" {
  same = each("Fri 17:00 to Fri 17:00", "Fri 24:00 to Sat 00:00", "Sun 24:00 to Mon 00:00")
  expect Weekend.read(same) is none
}

test "a weekend that began before the call is found, and so is each later one" {
  expect weekends("Fri 17:00 to Mon 08:00", "2027-02-08 07:59", "2027-02-19 17:01") == [
    "Fri 05 Feb 17:00 to Mon 08 Feb 08:00",
    "Fri 12 Feb 17:00 to Mon 15 Feb 08:00",
    "Fri 19 Feb 17:00 to Mon 22 Feb 08:00",
  ]
  expect weekends("Fri 17:00 to Mon 08:00", "2027-02-08 08:00", "2027-02-12 17:00") == []
}

test "a weekend lasts until its second time next comes round" {
  (written, found) = each(
    ("Fri 08:00 to Fri 17:00", "Fri 05 Feb 08:00 to Fri 05 Feb 17:00"),
    ("Fri 17:00 to Fri 16:00", "Fri 29 Jan 17:00 to Fri 05 Feb 16:00"),
    ("Sun 24:00 to Fri 24:00", "Mon 01 Feb 00:00 to Sat 06 Feb 00:00"),
  )
  expect weekends(written, "2027-02-05 12:00", "2027-02-05 13:00") == [found]
}

test "a weekend's end falls when the clock first reaches or passes it" {
  expect weekends("Sat 12:00 to Sun 03:30", "2027-03-27 00:00", "2027-03-29 00:00")
    == ["Sat 27 Mar 12:00 to Sun 28 Mar 04:00"]
  expect weekends("Sun 03:10 to Sun 03:40", "2027-03-27 00:00", "2027-03-29 00:00") == []

  // The cargo is completed at 03:15, but the clock has already been to 03:30.
  expect weekends("Sun 03:30 to Sun 04:00", "2027-10-30 00:00", "2027-10-31 03:15+02:00")
    == ["Sun 31 Oct 03:30+03:00 to Sun 31 Oct 04:00"]
}

test "hours read back" (hours: Hours) { expect Hours.read("{hours}") == hours }

test "hours in any other form are refused" {
  end = each("", "8:00", "08:0", "0800", "08:60", "24:01", "25:00", " 08:00", "08:00 ", "Mon 08:00")
  expect Hours.read(each("17:00 to {end}", "{end} to 17:00", "{end}", "17:00-{end}")) is none
}

fn nights_of(written: Str, first: Str, last: Str) -> List<Text> {
  office = Hours.read(written) else panic("not hours")
  shown(nights(office, athens(), athens().parse(first), athens().parse(last)))
}

test "an office is shut from closing until it next opens" {
  expect nights_of("08:00 to 17:00", "2027-02-01 07:59", "2027-02-02 17:00")
    == ["Sun 31 Jan 17:00 to Mon 01 Feb 08:00", "Mon 01 Feb 17:00 to Tue 02 Feb 08:00"]
  expect nights_of("00:00 to 24:00", "2027-02-01 00:00", "2027-02-09 00:00") == []
  expect nights_of("03:30 to 24:00", "2027-03-28 00:00", "2027-03-28 12:00")
    == ["Sun 28 Mar 00:00 to Sun 28 Mar 04:00"]
}
