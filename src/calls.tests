import ./helpers { log_at_volos, sample_events, sample_terms }
import ./holidays { NotCovered }
import ./port_log
import ./terms

// Lists the stoppages of a call at Volos, whose terms have these further fields, each after a
// comma.
fn stoppages_with(fields: Str, rows: [Text], work_ends_notice: Bool = false) -> List<Text> {
  sample = terms.read(sample_terms.replace(`"GR"`, `"GR"` + fields))
  contract = Terms { ..sample, work_ends_notice, ports: [sample.ports[0]] }
  log = port_log.read(log_at_volos(rows), contract)

  clock = contract.ports[0].clock
  gather(log[0], contract).spells
    .filter(it => it.kind != :overtime and it.from < it.to)
    .map(it => "{it.label}: {clock.show(it.from)} to {clock.show(it.to)}")
}

// The same, for a call that lasts from Thursday 9 April 2026 to Easter Sunday.
fn at_easter(events: [Str], work_ends_notice: Bool) -> List<Text> {
  rows = ["09 06:00,arrived"] + events + ["12 10:00,cargo completed", "13 10:00,sailed"]
  stoppages_with("", rows.map(row => "2026-04-{row},"), work_ends_notice)
}

test "notice runs its full time on a holiday, and days off run from midnight to midnight" {
  expect at_easter(["09 21:00,notice tendered", "11 08:00,work started"], each(true, false)) == [
    "awaiting notice: Thu 09 Apr 06:00 to Thu 09 Apr 21:00",
    "notice period: Thu 09 Apr 21:00 to Fri 10 Apr 03:00",
    "Good Friday: Fri 10 Apr 00:00 to Sat 11 Apr 00:00",
    "Easter: Sun 12 Apr 00:00 to Mon 13 Apr 00:00",
    "Sunday: Sun 12 Apr 00:00 to Mon 13 Apr 00:00",
  ]
}

test "work ends the notice period only if the terms say so" {
  events = ["09 06:00,notice tendered", "09 08:00,work started"]
  expect at_easter(events, true)[0] == "notice period: Thu 09 Apr 06:00 to Thu 09 Apr 08:00"
  expect at_easter(events, false)[0] == "notice period: Thu 09 Apr 06:00 to Thu 09 Apr 12:00"
}

test "work that starts before notice is tendered ends the wait for it" {
  expect at_easter(["09 07:00,work started", "09 09:00,notice tendered"], true)[..2] == [
    "awaiting notice: Thu 09 Apr 06:00 to Thu 09 Apr 07:00",
    "Good Friday: Fri 10 Apr 00:00 to Sat 11 Apr 00:00",
  ]
}

test "notice that's tendered late is still awaited, and its period ends with the cargo" {
  expect at_easter(["09 07:00,work started", "12 09:00,notice tendered"], false)[..2] == [
    "awaiting notice: Thu 09 Apr 06:00 to Sun 12 Apr 09:00",
    "notice period: Sun 12 Apr 09:00 to Sun 12 Apr 10:00",
  ]
}

test "a later port's days off follow its own calendar and its own clock" {
  contract = terms.read(sample_terms)
  log = port_log.read(sample_events.replace("2026-04-18", "2026-04-26"), contract)
  rome = contract.ports[1].clock
  expect gather(log[1], contract).spells
      .filter(it => it.kind is :stoppage(:holiday | :sunday))
      .map(it => "{it.label}: {rome.show(it.from)} to {rome.show(it.to)}")
    == [
      "Liberation Day: Sat 25 Apr 00:00 to Sun 26 Apr 00:00",
      "Sunday: Sun 19 Apr 00:00 to Mon 20 Apr 00:00",
      "Sunday: Sun 26 Apr 00:00 to Mon 27 Apr 00:00",
    ]
}

fn days_off_with(hours: Str, arrived: Str, completed: Str) -> List<Text> {
  events = ["arrived", "notice tendered", "work started"].map(event => "{arrived},{event},")
    + ["cargo completed", "sailed"].map(event => "{completed},{event},")
  stoppages_with(", \"holiday_hours\": \"{hours}\"", events, true)
}

test "holiday hours reach into a call from the day before it and the day after it" {
  expect days_off_with("17:00 to 08:00", "2027-01-02 07:59", "2027-01-05 17:01") == [
    "New Year's Day: Thu 31 Dec 17:00 to Sat 02 Jan 08:00",
    "Epiphany: Tue 05 Jan 17:00 to Thu 07 Jan 08:00",
    "Sunday: Sun 03 Jan 00:00 to Mon 04 Jan 00:00",
  ]
  expect days_off_with("17:00 to 08:00", "2027-01-02 08:00", "2027-01-05 17:00")
    == ["Sunday: Sun 03 Jan 00:00 to Mon 04 Jan 00:00"]
}

test "holiday hours can add nothing, or a whole day on each side" {
  expect days_off_with("24:00 to 00:00", "2027-01-06 12:00", "2027-01-06 13:00")
    == ["Epiphany: Wed 06 Jan 00:00 to Thu 07 Jan 00:00"]
  expect days_off_with("00:00 to 24:00", "2027-01-06 12:00", "2027-01-06 13:00")
    == ["Epiphany: Tue 05 Jan 00:00 to Fri 08 Jan 00:00"]
}

test "a holiday that has begun goes on when the clocks go back" {
  expect days_off_with("03:30 to 08:00", "2024-10-27 01:00", "2024-10-27 03:15+02:00")[0]
    == "Ochi Day: Sun 27 Oct 03:30+03:00 to Tue 29 Oct 08:00"
}

test "holiday hours need a date outside the calendar only if it could reach the call" {
  expect days_off_with("17:00 to 08:00", "2099-12-31 08:00", "2099-12-31 17:00") == []
  expect days_off_with("17:00 to 08:00", "2000-01-01 08:00", "2000-01-01 17:00")
    == ["New Year's Day: Fri 31 Dec 17:00 to Sun 02 Jan 08:00"]

  minute = each("2099-12-31 17:01", "2000-01-01 07:59", "1970-01-01 02:00", "9999-12-31 23:59")
  expect days_off_with("17:00 to 08:00", minute, minute) fails NotCovered { .. }
}

// Lists the waits of a ship that tenders on arriving, at an office that's open from 08:00 to 17:00.
// Wednesday 6 January 2027 is Epiphany.
fn notice_with(fields: Str, tendered: Str, events: [Text] = []) -> List<Text> {
  rows = ["arrived", "notice tendered", "work started"].map(event => "{tendered},{event},")
    + events
    + ["20 00:00,cargo completed,", "20 00:00,sailed,"]
  stoppages_with(`, "office_hours": "08:00 to 17:00"` + fields, rows.map(row => "2027-01-{row}"))
    .filter(it => it.starts_with("awaiting") or it.starts_with("notice"))
}

test "notice that's tendered in office hours takes effect at once, and runs past closing" {
  expect notice_with("", "04 08:00") == ["notice period: Mon 04 Jan 08:00 to Mon 04 Jan 14:00"]
  expect notice_with("", "09 16:59") == ["notice period: Sat 09 Jan 16:59 to Sat 09 Jan 22:59"]
}

test "notice waits through nights, holidays and Sunday or the weekend" {
  (fields, tendered, effective) = each(
    ("", "04 07:59", "Mon 04 Jan 08:00"),
    ("", "04 17:00", "Tue 05 Jan 08:00"),
    ("", "05 17:00", "Thu 07 Jan 08:00"),
    ("", "09 17:00", "Mon 11 Jan 08:00"),
    (`, "holiday_hours": "12:00 to 09:30"`, "05 12:00", "Thu 07 Jan 09:30"),
    (`, "weekend": "Thu 12:00 to Sat 24:00"`, "07 12:00", "Sun 10 Jan 08:00"),
  )
  [wait, period] = notice_with(fields, tendered) else panic("there's a wait and a period")
  expect wait.starts_with("awaiting office hours: ") and wait.ends_with(" to {effective}")
  expect period.starts_with("notice period: {effective} to ")
}

test "a logged holiday shuts the office, even at one hatch, and no other stoppage does" {
  cause = each("holiday", "rain", "breakdown", "strike")
  hatches = each("", "2")
  effective = if cause == "holiday" { "10:15" } else { "08:00" }
  events = ["04 07:00,{cause} began,{hatches}", "04 10:15,{cause} ended,{hatches}"]
  expect notice_with("", "04 06:00", events)[0]
    == "awaiting office hours: Mon 04 Jan 06:00 to Mon 04 Jan {effective}"
}

test "the wait for an office that never opens ends with the cargo" {
  events: List<Text> = ["04 06:00,holiday began,", "20 00:00,holiday ended,"]
  expect notice_with("", "04 06:00", events)
    == ["awaiting office hours: Mon 04 Jan 06:00 to Wed 20 Jan 00:00"]
}

test "work ends the wait for office hours if the terms say that it ends notice" {
  events: List<Text> = [
    "2027-01-04 18:00,arrived,",
    "2027-01-04 19:00,notice tendered,",
    "2027-01-04 22:00,work started,",
    "2027-01-05 20:00,cargo completed,",
    "2027-01-05 20:00,sailed,",
  ]
  expect stoppages_with(`, "office_hours": "08:00 to 17:00"`, events, true) == [
    "awaiting notice: Mon 04 Jan 18:00 to Mon 04 Jan 19:00",
    "awaiting office hours: Mon 04 Jan 19:00 to Mon 04 Jan 22:00",
  ]
}

test "a shift doesn't shut the office, and the notice period runs through it" {
  events: List<Text> = ["04 07:00,shifting began,", "04 10:15,shifting ended,"]
  expect notice_with("", "04 06:00", events) == notice_with("", "04 06:00")
}

test "overtime doesn't open the office" {
  events: List<Text> = ["10 09:00,overtime began,", "10 16:00,overtime ended,"]
  expect notice_with(`, "unless_used": true`, "10 08:00", events)[0]
    == "awaiting office hours: Sun 10 Jan 08:00 to Mon 11 Jan 08:00"
}
