// Gathers all that bears on the count of a call: its notice, its days off and the log's spells.
import ./counting { Call }
import ./days_off { are_dates_of, is_day_off }
import ./holidays { Holidays }
import ./notice { is_in_effect, is_under_notice }
import ./port_log { LoggedCall }
import ./spells { Cause, Spell, is_stopped }
import ./terms { Terms }

spec fn overtime_in(spells: [Spell]) -> [Spell] { spells.filter(it => it.kind == :overtime) }

pub fn gather(logged: LoggedCall, terms: Terms) -> Call {
  claim fails == Holidays.days_off failed _
  claim if succeeds {
    result.allowed == logged.port.allowance.minutes
      and logged.times.get(:arrived) == result.arrived
      and logged.times.get(:completed) == result.completed
      and logged.times.get(:sailed) == result.sailed
  }

  // The log's overtime is counted at a port that says "unless used", and none is at any other.
  claim if succeeds {
    if logged.port.unless_used {
      overtime_in(result.spells) == overtime_in(logged.spells)
    } else {
      overtime_in(result.spells).size == 0
    }
  }

  // Notice holds the whole ship, in just the minutes that she's under it.
  claim if succeeds {
    every hatch: Int {
      every minute in result.arrived..result.completed {
        is_stopped(result.spells, :notice, hatch, minute)
          == (is_under_notice(logged, result.spells, terms.work_ends_notice, minute)
            or is_stopped(logged.spells, :notice, hatch, minute))
      }
    }
  }

  // Once notice is in effect, the owner never waits longer than the period.
  claim if succeeds {
    every minute: Int {
      every spell in result.spells {
        if spell.kind == :stoppage(:notice)
            and not logged.spells.has(spell)
            and is_in_effect(logged, result.spells, minute) {
          spell.to <= minute + logged.port.notice_period.minutes
        }
      }
    }
  }

  // The calendar is asked about this port's country, and the dates that bear on the cargo's time.
  claim before Holidays.days_off(country, first, last) {
    country == logged.port.country
      and are_dates_of(
        logged.port,
        logged.time_of(:arrived),
        logged.time_of(:completed),
        first,
        last,
      )
  }

  // Apart from notice, a hatch is stopped just when the log, the calendar or the weekend says so.
  claim if succeeds {
    any Holidays.days_off(_, _, _) returned days {
      every cause: Cause, hatch: Int, minute: Int {
        if cause != :notice {
          is_stopped(result.spells, cause, hatch, minute)
            == (is_stopped(logged.spells, cause, hatch, minute)
              or is_day_off(days, logged, cause, minute))
        }
      }
    }
  }

  arrived = logged.time_of(:arrived)
  completed = logged.time_of(:completed)
  counted = logged.spells.filter(it => logged.port.unless_used or it.kind != :overtime)
  others = days_off.stoppages(logged) + counted
  effective = notice.takes_effect(logged, others)
  spells = notice.stoppages(logged, effective, terms.work_ends_notice) + others

  // The waits that were just added don't shut the office.
  prove every minute: Int {
    is_in_effect(logged, spells, minute) == (effective <= minute)
  }

  sailed = logged.time_of(:sailed)
  Call { arrived, completed, sailed, allowed: logged.port.allowance.minutes, spells }
}
