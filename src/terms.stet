// The contract's terms, as they're supplied in JSON.
import json { Json }
import ./counting { HatchCount, Rules }
import ./port_clock { PortClock }
import ./spells { Cause }
import ./timesheet { Minute }
import ./voyage { Sharing }
import ./working_week { Hours, OfficeHours, ShortWeekend }

pub type Money = Decimal(2)

// The limit keeps the longest possible stay's bill within a Decimal.
pub type DailyRate = Money where 0 <= it <= 1_000_000_000

// A length of time that's written in hours and minutes, as in "72:00".
pub data Period { minutes: Minute }

pub Period is Shown, FromText {
  misfit = "must be hours and minutes, such as 72:00"

  fn text(self) -> Text { "{@minutes / 60}:{(@minutes % 60).zero_pad(2)}" }

  fn read(text: Str) -> Period? {
    (before, some(after)) = text.cut(':') else return none
    hours = try Minute.of(try before.parse_digits(10))
    minutes = try after.parse_digits(10)
    if after.size != 2 or minutes >= 60 { return none }
    Period { minutes: try Minute.of(hours * 60 + minutes) }
  }
}

pub data Port {
  name: Text,
  country: Text,  // chooses the holiday calendar
  clock: PortClock,
  allowance: Period,
  notice_period: Period,
  weekend: ShortWeekend? = none,      // takes Sunday's place
  holiday_hours: Hours? = none,       // from the day before a calendar holiday to the day after
  office_hours: OfficeHours? = none,  // when notice can take effect
  unless_used: Bool = false,          // whether overtime counts on a day off
}

pub Port is Json {
  null_is_none = false
  clock as "time_zone"
}

// Only a port's working week may be left out, since any other term that was forgotten would change
// the bill unnoticed.
pub data Terms is Json {
  vessel: Text,
  hatches: HatchCount,
  currency: Text,
  demurrage_per_day: DailyRate,
  work_ends_notice: Bool,  // "unless sooner commenced"
  exceptions: List<Cause>,
  exceptions_on_demurrage: List<Cause>,
  sharing: Sharing,
  ports: List<Port>,  // in the order that they're called at
}
  where not ports.is_empty(), "must list a port",
    exceptions_on_demurrage.all(it => it is :notice | :shifting or exceptions.has(it)),
    "has something in exceptions_on_demurrage that isn't in exceptions"

// A port in any other zone is taken at its word.
table country_of(time_zone: Str) -> Str? {
  "Europe/Athens"                    => "GR"
  "Europe/Rome"                      => "IT"
  "Europe/Berlin"                    => "DE"
  "Asia/Nicosia" or "Europe/Nicosia" => "CY"
  _                                  => none
}

pub data WrongCountry { port: Text, time_zone: Text, expected: Text }

pub WrongCountry is Shown {
  fn text(self) -> Text {
    "{@port} is in {@time_zone}, so its country must be {@expected}"
  }
}

pub fn read(source: [u8]) -> Terms {
  terms = json.decode_strict<Terms>(source)
  for port in terms.ports {
    time_zone = port.clock.text()
    if country_of(time_zone) is some(expected) and port.country != expected {
      fail WrongCountry { port: port.name, time_zone, expected }
    }
  }

  terms
}

// The allowance never runs before the notice period is over, or while the ship is shifting, so the
// terms needn't list those. On demurrage, only what they list stops the clock.
pub fn Terms.rules(self) -> Rules {
  claim result.hatches == @hatches
  claim every cause: Cause {
    result.exceptions.has(cause) == (cause is :notice | :shifting or @exceptions.has(cause))
  }

  claim result.exceptions_on_demurrage == @exceptions_on_demurrage

  var exceptions = @exceptions
  exceptions.push_unique(:notice)
  exceptions.push_unique(:shifting)
  Rules { hatches: @hatches, exceptions, exceptions_on_demurrage: @exceptions_on_demurrage }
}
