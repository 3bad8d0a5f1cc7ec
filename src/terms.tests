import tzdata
import ./helpers { sample_terms }

fn refusal(was: Str, now: Str) -> Text {
  _ = read(sample_terms.replace(was, now)) catch e { return "{e}" }
  "accepted"
}

test "the sample's terms are read" {
  terms = read(sample_terms)
  expect terms.demurrage_per_day == 18_000 and terms.sharing == :carry_forward
  expect terms.ports.map(port => "{port.clock} {port.allowance.minutes}")
    == ["Europe/Athens 2880", "Europe/Rome 1440"]
  expect terms.rules().exceptions == [:holiday, :sunday, :rain, :breakdown, :notice, :shifting]
}

test "each exception stops the clock for the cause of that name" {
  name = each("notice", "holiday", "sunday", "rain", "breakdown", "strike", "shifting")
  listed = sample_terms.replace(`"rain"`, "\"{name}\"").replace(`["breakdown"]`, "[\"{name}\"]")
  rules = read(listed).rules()
  expect rules.exceptions[2].name == name and rules.exceptions_on_demurrage[0].name == name
}

test "a period reads back" (period: Period) { expect Period.read("{period}") == period }

test "a period needs hours and two digits of minutes" {
  expect Period.read(each("", "6", "6:0", "6:60", "-6:00", "6.5:00", "99999999999:00")) is none
}

test "terms that are incomplete, misspelled or contradictory are refused" {
  expect refusal(`"sharing": "carry_forward",`, "") == `"sharing": is needed`
  expect refusal(`"exceptions":`, `"extras": [], "exceptions":`)
    == `line 7: the name at column 3 isn't allowed here`
  expect refusal(`"rain"`, `"drizzle"`)
    == `"exceptions[2]": must be notice, holiday, sunday, rain, breakdown, strike or shifting`
  expect refusal(`"hatches": 5`, `"hatches": 0`) == `"hatches": must be 1 to 100`
  expect refusal("18000.00", "-1") == `"demurrage_per_day": must be 0 to 1000000000`
  expect refusal("Europe/Rome", "Rome")
    == `"ports[1].time_zone": must be a time zone, such as Europe/Athens`
  expect refusal("48:00", "48") == `"ports[0].allowance": must be hours and minutes, such as 72:00`
  expect refusal(`["breakdown"]`, `["strike"]`)
    == `has something in exceptions_on_demurrage that isn't in exceptions`
  expect refusal(`["breakdown"]`, `["notice"]`) == "accepted"
}

test "no term has a default" {
  name = each(
    "vessel",
    "hatches",
    "currency",
    "demurrage_per_day",
    "work_ends_notice",
    "exceptions",
    "exceptions_on_demurrage",
  )
  line = sample_terms.lines().first_where(it => it.contains("\"{name}\":"))
    else panic("not in the sample")
  expect refusal(line, "") == "\"{name}\": is needed"
}

test "a port's terms have no defaults either" {
  (name, field) = each(
    ("name", `"name": "Volos",`),
    ("country", `"country": "GR",`),
    ("time_zone", `"time_zone": "Europe/Athens",`),
    ("allowance", `"allowance": "48:00",`),
    ("notice_period", `, "notice_period": "6:00"`),
  )
  expect refusal(field, "") == "\"ports[0].{name}\": is needed"
}

test "terms with no ports are refused" {
  ports = sample_terms.lines().filter(line => line.contains("time_zone")).join("\n")
  expect refusal(ports, "") == "must list a port"
}

fn refusal_with(field: Str) -> Text { refusal(`"IT",`, "\"IT\", {field},") }

test "a term of the working week in any other form is refused by name" {
  name = each("weekend", "holiday_hours", "office_hours", "unless_used")
  value = each("null", "17", `""`, `"true"`, "[]", "\{}")
  expect refusal_with("\"{name}\": {value}").starts_with("\"ports[1].{name}\": ")
}

test "office hours have to open before they close, and holiday hours needn't" {
  hours = each("17:00 to 08:00", "08:00 to 08:00", "24:00 to 00:00")
  expect refusal_with("\"office_hours\": \"{hours}\"")
    == `"ports[1].office_hours": must open before they close`
  expect refusal_with("\"holiday_hours\": \"{hours}\"") == "accepted"
  expect refusal_with(`"office_hours": "00:00 to 24:00"`) == "accepted"
}

test "overtime isn't an exception" {
  expect refusal(`"rain"`, `"overtime"`) == refusal(`"rain"`, `"drizzle"`)
}

test "either list may have shifting without the other" {
  expect refusal(`"rain"`, `"shifting"`) == "accepted"
  expect refusal(`["breakdown"]`, `["shifting"]`) == "accepted"
}

// Nothing is known of any other zone.
const known_zones: [(Str, Str)] = [
  ("Europe/Athens", "GR"),
  ("Europe/Rome", "IT"),
  ("Europe/Berlin", "DE"),
  ("Asia/Nicosia", "CY"),
  ("Europe/Nicosia", "CY"),
]

test "any zone goes with any country, at any port, unless it's known to be another country's" {
  (name, was) = each(
    ("Volos", `"GR", "time_zone": "Europe/Athens"`),
    ("Ravenna", `"IT", "time_zone": "Europe/Rome"`),
  )
  country = each("CY", "DE", "GR", "IT", "FR", "gr", "")
  for time_zone in tzdata.names() {
    answer = refusal(was, "\"{country}\", \"time_zone\": \"{time_zone}\"")
    if known_zones.first_where(it => it.0 == time_zone) is some((_, own)) and own != country {
      expect answer == "{name} is in {time_zone}, so its country must be {own}"
    } else {
      expect answer == "accepted"
    }
  }
}

type MinuteOfWeek = Int where 0 <= it < 7 * 1440

// Midnight may be written as the end of the day before.
fn written(minute: Int, ends_day: Bool) -> Text {
  is_24 = ends_day and minute % 1440 == 0
  day = ["Mon", "Tue", "Wed", "Thu", "Fri", "Sat", "Sun"][
    (minute / 1440 + if is_24 { 6 } else { 0 }) % 7
  ]
  "{day} {(if is_24 { 24 } else { minute / 60 % 24 }).zero_pad(2)}:{(minute % 60).zero_pad(2)}"
}

test "wherever in the week it begins, a weekend is accepted just when it's under 96 hours" (
  start: MinuteOfWeek,
  length: MinuteOfWeek,
  ends_day: Bool,
) {
  for from in [Int(start), start - start % 1440] {
    for minutes in [1, 96 * 60 - 1, 96 * 60, 96 * 60 + 1, 7 * 1440 - 1, max(length, 1)] {
      weekend = "{written(from, ends_day)} to {written(from + minutes, ends_day)}"
      expect refusal_with("\"weekend\": \"{weekend}\"")
        == if minutes < 96 * 60 {
          "accepted"
        } else {
          `"ports[1].weekend": must be shorter than 96 hours`
        }
    }
  }
}
