// Gathers all that bears on the count of a call: its notice, its days off and the log's spells.
import ./counting { Call }
import ./days_off { are_dates_of, is_day_off }
import ./holidays { Holidays }
import ./notice { is_in_effect, is_under_notice }
import ./port_log { Visit }
import ./spells { Cause, Spell, is_stopped }
import ./terms { Terms }
import ./voyage { Leg }

spec fn overtime_in(spells: [Spell]) -> [Spell] { spells.filter(it => it.kind == :overtime) }

pub fn leg(visit: Visit, terms: Terms) -> Leg {
  claim fails == Holidays.days_off failed _
  claim if succeeds {
    result.allowed == visit.port.allowance.minutes
      and visit.times.get(:arrived) == result.call.arrived
      and visit.times.get(:completed) == result.call.completed
      and visit.times.get(:sailed) == result.call.sailed
  }

  // The log's overtime is counted at a port that says "unless used", and none is at any other.
  claim if succeeds {
    if visit.port.unless_used {
      overtime_in(result.call.spells) == overtime_in(visit.spells)
    } else {
      overtime_in(result.call.spells).size == 0
    }
  }

  // Notice holds the whole ship, in just the minutes that she's under it.
  claim if succeeds {
    every hatch: Int {
      every minute in result.call.arrived..result.call.completed {
        is_stopped(result.call.spells, :notice, hatch, minute)
          == (is_under_notice(visit, result.call.spells, terms.work_ends_notice, minute)
            or is_stopped(visit.spells, :notice, hatch, minute))
      }
    }
  }

  // Once notice is in effect, the owner never waits longer than the period.
  claim if succeeds {
    every minute: Int {
      every spell in result.call.spells {
        if spell.kind == :stoppage(:notice)
            and not visit.spells.has(spell)
            and is_in_effect(visit, result.call.spells, minute) {
          spell.to <= minute + visit.port.notice_period.minutes
        }
      }
    }
  }

  // The calendar is asked about this port's country, and the dates that bear on the cargo's time.
  claim before Holidays.days_off(country, first, last) {
    country == visit.port.country
      and are_dates_of(visit.port, visit.time_of(:arrived), visit.time_of(:completed), first, last)
  }

  // Apart from notice, a hatch is stopped just when the log, the calendar or the weekend says so.
  claim if succeeds {
    any Holidays.days_off(_, _, _) returned days {
      every cause: Cause, hatch: Int, minute: Int {
        if cause != :notice {
          is_stopped(result.call.spells, cause, hatch, minute)
            == (is_stopped(visit.spells, cause, hatch, minute)
              or is_day_off(days, visit, cause, minute))
        }
      }
    }
  }

  arrived = visit.time_of(:arrived)
  completed = visit.time_of(:completed)
  counted = visit.spells.filter(it => visit.port.unless_used or it.kind != :overtime)
  others = days_off.stoppages(visit) + counted
  effective = notice.takes_effect(visit, others)
  spells = notice.stoppages(visit, effective, terms.work_ends_notice) + others

  // The waits that were just added don't shut the office.
  prove every minute: Int { is_in_effect(visit, spells, minute) == (effective <= minute) }

  call = Call { arrived, completed, sailed: visit.time_of(:sailed), spells }
  Leg { call, allowed: visit.port.allowance.minutes }
}
