// Gathers all that can stop the clock in a call: the notice period, the days off and the log's
// stoppages.
import time
import ./counting { Call }
import ./holidays { DayOff, Holidays }
import ./port_log { Milestone, Visit }
import ./spells { Cause, Spell, is_stopped }
import ./terms { Port, Terms }
import ./timesheet { Minute }
import ./voyage { Leg }
import ./working_week { OfficeHours, Span, first_outside, is_within, nights }

spec fn has_reached(visit: Visit, milestone: Milestone, minute: Int) -> Bool {
  visit.times.get(milestone) is some(at) and at <= minute
}

// Says that `minute` is outside the office's nights, and outside each day off among the spells.
spec fn is_open(office: OfficeHours, visit: Visit, spells: [Spell], minute: Int) -> Bool {
  (tendered, completed) = (visit.time_of(:tendered), visit.time_of(:completed))
  not is_within(nights(office, visit.port.time_zone, tendered, completed), minute)
    and every spell in spells {
      not (spell.kind is :stoppage(:holiday | :sunday) and spell.from <= minute < spell.to)
    }
}

// Notice is in effect once it has been tendered, and any office has been open since.
spec fn is_in_effect(visit: Visit, spells: [Spell], minute: Int) -> Bool {
  has_reached(visit, :tendered, minute)
    and if visit.port.office_hours is some(office) {
      any open in visit.time_of(:tendered)..minute + 1 { is_open(office, visit, spells, open) }
    } else {
      true
    }
}

// A ship is under notice from when she arrives until it has been in effect for a whole period. That
// ends sooner if the cargo is completed, or if work starts and the terms say that it does.
spec fn is_under_notice(
  visit: Visit,
  spells: [Spell],
  work_ends_notice: Bool,
  minute: Int,
) -> Bool {
  has_reached(visit, :arrived, minute)
    and not is_in_effect(visit, spells, minute - visit.port.notice_period.minutes)
    and not has_reached(visit, :completed, minute)
    and not (work_ends_notice and has_reached(visit, :started, minute))
}

spec fn is_holiday(days: [DayOff], port: Port, minute: Int) -> Bool {
  any day in days {
    day.holiday is not none
      and if port.holiday_hours is some(hours) {
        port.time_zone.reaches(day.date, hours.from - 24 * 60) <= minute
          and minute < port.time_zone.reaches(day.date, hours.to + 24 * 60)
      } else {
        port.time_zone.day(day.date).0 <= minute < port.time_zone.day(day.date).1
      }
  }
}

spec fn is_sunday(days: [DayOff], port: Port, minute: Int) -> Bool {
  any day in days {
    day.is_sunday and port.time_zone.day(day.date).0 <= minute < port.time_zone.day(day.date).1
  }
}

// Says that `minute` is off for `cause` by the port's own clock, given the calendar's days. At a
// port with a weekend, `:sunday` means the weekend and nothing else.
spec fn is_day_off(days: [DayOff], visit: Visit, cause: Cause, minute: Int) -> Bool {
  port = visit.port
  match cause {
    :holiday => is_holiday(days, port, minute)
    :sunday => if port.weekend is some(weekend) {
      spans = weekend.between(port.time_zone, visit.time_of(:arrived), visit.time_of(:completed))
      is_within(spans, minute)
    } else {
      is_sunday(days, port, minute)
    }
    else => false
  }
}

// Says that these are the local dates from `from` to `to`. With holiday hours they go on, until a
// holiday on the day before would be over by `from`, and one on the day after wouldn't have begun.
spec fn are_dates_of(
  port: Port,
  from: Minute,
  to: Minute,
  first: time.Date,
  last: time.Date,
) -> Bool {
  clock = port.time_zone
  if port.holiday_hours is some(hours) {
    first.day_number() <= clock.date(from).day_number()
      and last.day_number() >= clock.date(to).day_number()
      and (if first.plus_days(-1) is some(date) { hours.around(clock, date).1 <= from })
      and (if last.plus_days(1) is some(date) { hours.around(clock, date).0 >= to })
  } else {
    first == clock.date(from) and last == clock.date(to)
  }
}

spec fn overtime_in(spells: [Spell]) -> [Spell] { spells.filter(it => it.kind == :overtime) }

pub fn leg(visit: Visit, terms: Terms) -> Leg {
  claim fails == Holidays.days_off failed _
  claim if succeeds {
    result.allowed == visit.port.allowance.minutes
      and visit.times.get(:arrived) == result.call.arrived
      and visit.times.get(:completed) == result.call.completed
      and visit.times.get(:sailed) == result.call.sailed
  }

  // The log's overtime is counted at a port that says "unless used", and none is at any other.
  claim if succeeds {
    if visit.port.unless_used {
      overtime_in(result.call.spells) == overtime_in(visit.spells)
    } else {
      overtime_in(result.call.spells).size == 0
    }
  }

  // Notice holds the whole ship, in just the minutes that she's under it.
  claim if succeeds {
    every hatch: Int {
      every minute in result.call.arrived..result.call.completed {
        is_stopped(result.call.spells, :notice, hatch, minute)
          == (is_under_notice(visit, result.call.spells, terms.work_ends_notice, minute)
            or is_stopped(visit.spells, :notice, hatch, minute))
      }
    }
  }

  // Once notice is in effect, the owner never waits longer than the period.
  claim if succeeds {
    every minute: Int {
      every spell in result.call.spells {
        if spell.kind == :stoppage(:notice)
            and not visit.spells.has(spell)
            and is_in_effect(visit, result.call.spells, minute) {
          spell.to <= minute + visit.port.notice_period.minutes
        }
      }
    }
  }

  // The calendar is asked about this port's country, and the dates that bear on the cargo's time.
  claim before Holidays.days_off(country, first, last) {
    country == visit.port.country
      and are_dates_of(visit.port, visit.time_of(:arrived), visit.time_of(:completed), first, last)
  }

  // Apart from notice, a hatch is stopped just when the log, the calendar or the weekend says so.
  claim if succeeds {
    any Holidays.days_off(_, _, _) returned days {
      every cause: Cause, hatch: Int, minute: Int {
        if cause != :notice {
          is_stopped(result.call.spells, cause, hatch, minute)
            == (is_stopped(visit.spells, cause, hatch, minute)
              or is_day_off(days, visit, cause, minute))
        }
      }
    }
  }

  arrived = visit.time_of(:arrived)
  completed = visit.time_of(:completed)
  counted = visit.spells.filter(it => visit.port.unless_used or it.kind != :overtime)
  others = days_off(visit) + counted
  effective = takes_effect(visit, others)
  spells = notice(visit, effective, terms.work_ends_notice) + others

  // The waits that were just added don't shut the office.
  prove every minute: Int { is_in_effect(visit, spells, minute) == (effective <= minute) }

  call = Call { arrived, completed, sailed: visit.time_of(:sailed), spells }
  Leg { call, allowed: visit.port.allowance.minutes }
}

// The notice period runs by the clock on the wall, through rain, shifts and holidays.
fn notice(visit: Visit, effective: Minute, work_ends_notice: Bool) -> List<Spell> {
  latest = visit.time_of(if work_ends_notice { :started } else { :completed })
  tendered = min(visit.time_of(:tendered), latest)
  start = min(effective, latest)
  end: Minute = min(effective + visit.port.notice_period.minutes, latest)
  [
    Spell {
      kind: :stoppage(:notice),
      from: visit.time_of(:arrived),
      to: tendered,
      label: "awaiting notice",
    },
    Spell { kind: :stoppage(:notice), from: tendered, to: start, label: "awaiting office hours" },
    Spell { kind: :stoppage(:notice), from: start, to: end, label: "notice period" },
  ]
}

// Returns when notice takes effect, or some time that's no sooner than the cargo's completion if it
// hasn't by then. A day off shuts the office whether or not it's excepted, and whatever its
// hatches.
fn takes_effect(visit: Visit, spells: [Spell]) -> Minute {
  claim visit.times.get(:tendered) is some(at) and at <= result
  claim every minute: Int { is_in_effect(visit, spells, minute) == (result <= minute) }

  tendered = visit.time_of(:tendered)
  office = visit.port.office_hours else return tendered
  shut = nights(office, visit.port.time_zone, tendered, visit.time_of(:completed))
    + spells.filter(it => it.is_day_off()).map(it => Span { from: it.from, to: it.to })
  effective = first_outside(shut, tendered)
  prove is_open(office, visit, spells, effective)
  effective
}

// Returns the holidays by date, and then the Sundays or weekends, which is their order in a remark.
fn days_off(visit: Visit) -> List<Spell> {
  claim if succeeds {
    every spell in result { spell.kind is :stoppage(:holiday | :sunday) }
  }

  port = visit.port
  (arrived, completed) = (visit.time_of(:arrived), visit.time_of(:completed))
  (first, last) = calendar_dates(port, arrived, completed)
  listed = Holidays.days_off(port.country, first, last)
  weekly = if port.weekend is some(weekend) {
    weekend.between(port.time_zone, arrived, completed).map(span => Spell {
      kind: :stoppage(:sunday),
      from: span.from,
      to: span.to,
      label: "weekend",
    })
  } else {
    sundays(listed, port)
  }

  holidays(listed, port) + weekly
}

// Returns the first and the last date on which a day off could bear on this time. It takes in no
// more than that, since the calendar refuses a date that it doesn't cover.
fn calendar_dates(port: Port, from: Minute, to: Minute) -> (time.Date, time.Date) {
  claim are_dates_of(port, from, to, result.0, result.1)

  clock = port.time_zone
  var first = clock.date(from), last = clock.date(to)
  if port.holiday_hours is some(hours) {
    while first.plus_days(-1) is some(date) and hours.around(clock, date).1 > from { first = date }
    while last.plus_days(1) is some(date) and hours.around(clock, date).0 < to { last = date }
  }

  (first, last)
}

fn holidays(listed: [DayOff], port: Port) -> List<Spell> {
  listed.filter_map(day => {
    label = try day.holiday
    if port.holiday_hours is some(hours) {
      (from, to) = hours.around(port.time_zone, day.date)
      Spell { kind: :stoppage(:holiday), from: Minute(from), to: Minute(to), label }
    } else {
      (from, to) = port.time_zone.day(day.date)
      Spell { kind: :stoppage(:holiday), from, to, label }
    }
  })
}

fn sundays(listed: [DayOff], port: Port) -> List<Spell> {
  listed.filter(day => day.is_sunday).map(day => {
    (from, to) = port.time_zone.day(day.date)
    Spell { kind: :stoppage(:sunday), from, to, label: "Sunday" }
  })
}
