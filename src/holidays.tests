fn day(text: Str) -> time.Date { time.Date.parse(text) else panic("not a date") }

fn listed(country: Str, first: Str, last: Str) -> List<Text> {
  Holidays.days_off(country, day(first), day(last)).map(off => {
    "{off.date} {off.holiday else "-"}{if off.is_sunday { " Sunday" } else { "" }}"
  })
}

test "Greece keeps Easter a week after Italy in 2026" {
  expect listed("GR", "2026-04-03", "2026-04-13") == [
    "2026-04-05 - Sunday",
    "2026-04-10 Good Friday",
    "2026-04-12 Easter Sunday",
    "2026-04-13 Easter Monday",
  ]
  expect listed("IT", "2026-04-03", "2026-04-13")
    == ["2026-04-05 Easter Sunday", "2026-04-06 Easter Monday", "2026-04-12 - Sunday"]
}

test "Easter falls on its published dates" {
  orthodox = each("2000-04-30", "2010-04-04", "2024-05-05", "2025-04-20", "2027-05-02")
  expect listed("CY", orthodox, orthodox) == ["{orthodox} Easter Sunday"]

  // 2049 and 2076 are the two exceptions to Gauss's rule in this century.
  western = each("2008-03-23", "2027-03-28", "2038-04-25", "2049-04-18", "2076-04-19")
  expect listed("IT", western, western) == ["{western} Easter Sunday"]
}

// Easter from 2000 to 2099, a decade to a row. These come from Python's dateutil.
const orthodox_easters: Str = """
  04-30 04-15 05-05 04-27 04-11 05-01 04-23 04-08 04-27 04-19
  04-04 04-24 04-15 05-05 04-20 04-12 05-01 04-16 04-08 04-28
  04-19 05-02 04-24 04-16 05-05 04-20 04-12 05-02 04-16 04-08
  04-28 04-13 05-02 04-24 04-09 04-29 04-20 04-05 04-25 04-17
  05-06 04-21 04-13 05-03 04-24 04-09 04-29 04-21 04-05 04-25
  04-17 05-07 04-21 04-13 05-03 04-18 04-09 04-29 04-14 05-04
  04-25 04-10 04-30 04-22 04-13 04-26 04-18 04-10 04-29 04-14
  05-04 04-19 04-10 04-30 04-22 04-07 04-26 04-18 05-08 04-23
  04-14 05-04 04-19 04-11 04-30 04-15 04-07 04-27 04-18 05-01
  04-23 04-08 04-27 04-19 04-11 04-24 04-15 05-05 04-27 04-12
  """

const western_easters: Str = """
  04-23 04-15 03-31 04-20 04-11 03-27 04-16 04-08 03-23 04-12
  04-04 04-24 04-08 03-31 04-20 04-05 03-27 04-16 04-01 04-21
  04-12 04-04 04-17 04-09 03-31 04-20 04-05 03-28 04-16 04-01
  04-21 04-13 03-28 04-17 04-09 03-25 04-13 04-05 04-25 04-10
  04-01 04-21 04-06 03-29 04-17 04-09 03-25 04-14 04-05 04-18
  04-10 04-02 04-21 04-06 03-29 04-18 04-02 04-22 04-14 03-30
  04-18 04-10 03-26 04-15 04-06 03-29 04-11 04-03 04-22 04-14
  03-30 04-19 04-10 03-26 04-15 04-07 04-19 04-11 04-03 04-23
  04-07 03-30 04-19 04-04 03-26 04-15 03-31 04-20 04-11 04-03
  04-16 04-08 03-30 04-12 04-04 04-24 04-15 03-31 04-20 04-12
  """

test "Easter is right in every year that the calendar covers" {
  (country, easters) = each(
    ("CY", orthodox_easters),
    ("DE", western_easters),
    ("GR", orthodox_easters),
    ("IT", western_easters),
  )
  mondays = Holidays.days_off(country, day("2000-01-01"), day("2099-12-31"))
    .filter(off => off.holiday == "Easter Monday")
  expect mondays.filter_map(off => off.date.plus_days(-1)).map(date => month_and_day(date))
    == easters.words().map(word => "{word}")
}

fn month_and_day(date: time.Date) -> Text { "{date.month.zero_pad(2)}-{date.day.zero_pad(2)}" }

fn holidays_of_2026(country: Str) -> List<Text> {
  Holidays.days_off(country, day("2026-01-01"), day("2026-12-31"))
    .filter_map(off => "{month_and_day(off.date)} {try off.holiday}")
}

test "Greece has these holidays and no others" {
  expect holidays_of_2026("GR") == [
    "01-01 New Year's Day",
    "01-06 Epiphany",
    "02-23 Clean Monday",
    "03-25 Independence Day",
    "04-10 Good Friday",
    "04-12 Easter",
    "04-13 Easter Monday",
    "05-01 Labour Day",
    "06-01 Whit Monday",
    "08-15 Dormition",
    "10-28 Ochi Day",
    "12-25 Christmas Day",
    "12-26 Second Day of Christmas",
  ]
}

test "Cyprus has Greece's holidays and two of its own" {
  expect holidays_of_2026("CY")
    == (holidays_of_2026("GR") + ["04-01 National Day", "10-01 Cyprus Independence Day"]).sorted()
}

test "Germany has these holidays and no others" {
  expect holidays_of_2026("DE") == [
    "01-01 New Year's Day",
    "04-03 Good Friday",
    "04-06 Easter Monday",
    "05-01 Labour Day",
    "05-14 Ascension Day",
    "05-25 Whit Monday",
    "10-03 Unity Day",
    "12-25 Christmas Day",
    "12-26 Second Day of Christmas",
  ]
}

test "Italy has these holidays and no others" {
  expect holidays_of_2026("IT") == [
    "01-01 New Year's Day",
    "01-06 Epiphany",
    "04-05 Easter",
    "04-06 Easter Monday",
    "04-25 Liberation Day",
    "05-01 Labour Day",
    "06-02 Republic Day",
    "08-15 Assumption",
    "11-01 All Saints' Day",
    "12-08 Immaculate Conception",
    "12-25 Christmas Day",
    "12-26 Saint Stephen's Day",
  ]
}

test "a holiday that a decree moved stays on its usual date" {
  // Greece moved Labour Day to 7 May in 2024.
  expect listed("GR", "2024-05-01", "2024-05-07") == [
    "2024-05-01 Labour Day",
    "2024-05-03 Good Friday",
    "2024-05-05 Easter Sunday",
    "2024-05-06 Easter Monday",
  ]
}

test "a range can cross the new year" {
  expect listed("DE", "2026-12-27", "2027-01-02")
    == ["2026-12-27 - Sunday", "2027-01-01 New Year's Day"]
}

test "a country or a year that isn't covered is refused, and not taken to have no holidays" {
  expect listed("XX", "2026-01-01", "2026-01-01") fails NotCovered {
    reason: "no calendar for XX, only for CY, DE, GR, IT",
  }

  expect listed("GR", "1999-12-31", "2000-01-01") fails NotCovered {
    reason: "no calendar for 1999, only for 2000 to 2099",
  }

  expect listed("GR", "2099-12-31", "2100-01-01") fails NotCovered {
    reason: "no calendar for 2100, only for 2000 to 2099",
  }
}
