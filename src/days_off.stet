// Works out a call's days off: the calendar's holidays, and the Sundays or weekends.
import time
import ./holidays { DayOff, Holidays }
import ./port_log { LoggedCall }
import ./spans { Span, is_within }
import ./spells { Cause, Spell }
import ./terms { Port }
import ./timesheet { Minute }

spec fn is_holiday(days: [DayOff], port: Port, minute: Int) -> Bool {
  any day in days {
    day.holiday is not none
      and if port.holiday_hours is some(hours) {
        port.clock.reaches(day.date, hours.from - 24 * 60) <= minute
          and minute < port.clock.reaches(day.date, hours.to + 24 * 60)
      } else {
        port.clock.day(day.date).covers(minute)
      }
  }
}

spec fn is_sunday(days: [DayOff], port: Port, minute: Int) -> Bool {
  any day in days { day.is_sunday and port.clock.day(day.date).covers(minute) }
}

// Says that `minute` is off for `cause` by the port's own clock, given the calendar's days. At a
// port with a weekend, `:sunday` means the weekend and nothing else.
pub spec fn is_day_off(days: [DayOff], logged: LoggedCall, cause: Cause, minute: Int) -> Bool {
  port = logged.port
  match cause {
    :holiday => is_holiday(days, port, minute)
    :sunday => if port.weekend is some(weekend) {
      spans = weekend.between(port.clock, logged.time_of(:arrived), logged.time_of(:completed))
      is_within(spans, minute)
    } else {
      is_sunday(days, port, minute)
    }
    else => false
  }
}

// Says that these are the local dates from `from` to `to`. With holiday hours they go on, until a
// holiday on the day before would be over by `from`, and one on the day after wouldn't have begun.
pub spec fn are_dates_of(
  port: Port,
  from: Minute,
  to: Minute,
  first: time.Date,
  last: time.Date,
) -> Bool {
  clock = port.clock
  if port.holiday_hours is some(hours) {
    first.day_number() <= clock.date(from).day_number()
      and last.day_number() >= clock.date(to).day_number()
      and (if first.plus_days(-1) is some(date) { hours.around(clock, date).to <= from })
      and (if last.plus_days(1) is some(date) { hours.around(clock, date).from >= to })
  } else {
    first == clock.date(from) and last == clock.date(to)
  }
}

// Returns the holidays by date, and then the Sundays or weekends, which is their order in a remark.
pub fn stoppages(logged: LoggedCall) -> List<Spell> {
  claim if succeeds {
    every spell in result { spell.kind is :stoppage(:holiday | :sunday) }
  }

  port = logged.port
  (arrived, completed) = (logged.time_of(:arrived), logged.time_of(:completed))
  (first, last) = calendar_dates(port, arrived, completed)
  listed = Holidays.days_off(port.country, first, last)
  weekly = if port.weekend is some(weekend) {
    weekend.between(port.clock, arrived, completed).map(span => stoppage(:sunday, span, "weekend"))
  } else {
    sundays(listed, port)
  }

  holidays(listed, port) + weekly
}

// Returns the first and the last date on which a day off could bear on this time. It takes in no
// more than that, since the calendar refuses a date that it doesn't cover.
fn calendar_dates(port: Port, from: Minute, to: Minute) -> (time.Date, time.Date) {
  claim are_dates_of(port, from, to, result.0, result.1)

  clock = port.clock
  var first = clock.date(from), last = clock.date(to)
  if port.holiday_hours is some(hours) {
    while first.plus_days(-1) is some(date) and hours.around(clock, date).to > from { first = date }
    while last.plus_days(1) is some(date) and hours.around(clock, date).from < to { last = date }
  }

  (first, last)
}

fn holidays(listed: [DayOff], port: Port) -> List<Spell> {
  listed.filter_map(day => {
    label = try day.holiday
    span = if port.holiday_hours is some(hours) {
      hours.around(port.clock, day.date)
    } else {
      port.clock.day(day.date)
    }

    stoppage(:holiday, span, label)
  })
}

fn sundays(listed: [DayOff], port: Port) -> List<Spell> {
  listed
    .filter(day => day.is_sunday)
    .map(day => stoppage(:sunday, port.clock.day(day.date), "Sunday"))
}

fn stoppage(cause: Cause, span: Span, label: Str) -> Spell {
  Spell { kind: :stoppage(cause), from: Minute(span.from), to: Minute(span.to), label }
}
