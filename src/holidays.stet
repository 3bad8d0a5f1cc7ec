// The old module's holiday calendar, which the command keeps. holidays.py answers the port.
import time

// A holiday that falls on a Sunday is both, and a contract may except either.
pub data DayOff { date: time.Date, holiday: Text?, is_sunday: Bool }

pub data NotCovered { reason: Text }

pub port Holidays {
  // Includes both dates. Fails for a country or a year that the calendar doesn't cover. Any other
  // exception is no fault of the input, so it's a panic.
  days_off(country: Str, first: time.Date, last: time.Date) readonly -> List<DayOff>
    fails NotCovered
}
