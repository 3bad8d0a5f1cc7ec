fn day(text: Str) -> time.Date { time.Date.parse(text) else panic("not a date") }

fn listed(country: Str, first: Str, last: Str) -> List<Text> {
  Holidays.days_off(country, day(first), day(last)).map(off => {
    "{off.date} {off.holiday else "-"}{if off.is_sunday { " Sunday" } else { "" }}"
  })
}

test "Greece keeps Easter a week after Italy in 2026" {
  expect listed("GR", "2026-04-03", "2026-04-13") == [
    "2026-04-05 - Sunday",
    "2026-04-10 Good Friday",
    "2026-04-12 Easter Sunday",
    "2026-04-13 Easter Monday",
  ]
  expect listed("IT", "2026-04-03", "2026-04-13")
    == ["2026-04-05 Easter Sunday", "2026-04-06 Easter Monday", "2026-04-12 - Sunday"]
}

test "Easter falls on its published dates" {
  orthodox = each("2000-04-30", "2010-04-04", "2024-05-05", "2025-04-20", "2027-05-02")
  expect listed("CY", orthodox, orthodox) == ["{orthodox} Easter Sunday"]

  // 2049 and 2076 are the two exceptions to Gauss's rule in this century.
  western = each("2008-03-23", "2027-03-28", "2038-04-25", "2049-04-18", "2076-04-19")
  expect listed("IT", western, western) == ["{western} Easter Sunday"]
}

test "a range can cross the new year" {
  expect listed("DE", "2026-12-27", "2027-01-02")
    == ["2026-12-27 - Sunday", "2027-01-01 New Year's Day"]
}

test "a country or a year that isn't covered is refused, and not taken to have no holidays" {
  expect listed("XX", "2026-01-01", "2026-01-01") fails glue.LibraryError {
    message: "ValueError: no calendar for XX, only for CY, DE, GR, IT",
  }

  expect listed("GR", "2099-12-31", "2100-01-01") fails glue.LibraryError {
    message: "ValueError: no calendar for 2100, only for 2000 to 2099",
  }
}
