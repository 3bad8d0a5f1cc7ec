// Works out how long a ship is under notice. That's from her arrival, through any wait for notice
// to be tendered and for the office to open, to the end of the notice period.
import ./port_log { LoggedCall, Milestone }
import ./spans { Span, first_outside, is_within }
import ./spells { Spell }
import ./timesheet { Minute }
import ./working_week { OfficeHours, nights }

spec fn has_reached(logged: LoggedCall, milestone: Milestone, minute: Int) -> Bool {
  logged.times.get(milestone) is some(at) and at <= minute
}

// Says that `minute` is outside the office's nights, and outside each day off among the spells.
spec fn is_open(office: OfficeHours, logged: LoggedCall, spells: [Spell], minute: Int) -> Bool {
  (tendered, completed) = (logged.time_of(:tendered), logged.time_of(:completed))
  not is_within(nights(office, logged.port.clock, tendered, completed), minute)
    and every spell in spells {
      not (spell.kind is :stoppage(:holiday | :sunday) and spell.from <= minute < spell.to)
    }
}

// Notice is in effect once it has been tendered, and any office has been open since.
pub spec fn is_in_effect(logged: LoggedCall, spells: [Spell], minute: Int) -> Bool {
  has_reached(logged, :tendered, minute)
    and if logged.port.office_hours is some(office) {
      any open in logged.time_of(:tendered)..minute + 1 { is_open(office, logged, spells, open) }
    } else {
      true
    }
}

// A ship is under notice from when she arrives until it has been in effect for a whole period. That
// ends sooner if the cargo is completed, or if work starts and the terms say that it does.
pub spec fn is_under_notice(
  logged: LoggedCall,
  spells: [Spell],
  work_ends_notice: Bool,
  minute: Int,
) -> Bool {
  has_reached(logged, :arrived, minute)
    and not is_in_effect(logged, spells, minute - logged.port.notice_period.minutes)
    and not has_reached(logged, :completed, minute)
    and not (work_ends_notice and has_reached(logged, :started, minute))
}

// Returns when notice takes effect, or some time that's no sooner than the cargo's completion if it
// hasn't by then. A day off shuts the office whether or not it's excepted, and whatever its
// hatches.
pub fn takes_effect(logged: LoggedCall, spells: [Spell]) -> Minute {
  claim logged.times.get(:tendered) is some(at) and at <= result
  claim every minute: Int { is_in_effect(logged, spells, minute) == (result <= minute) }

  tendered = logged.time_of(:tendered)
  office = logged.port.office_hours else return tendered
  shut = nights(office, logged.port.clock, tendered, logged.time_of(:completed))
    + spells.filter(it => it.is_day_off()).map(it => Span { from: it.from, to: it.to })
  effective = first_outside(shut, tendered)
  prove is_open(office, logged, spells, effective)
  effective
}

// The notice period runs by the clock on the wall, through rain, shifts and holidays.
pub fn stoppages(logged: LoggedCall, effective: Minute, work_ends_notice: Bool) -> List<Spell> {
  latest = logged.time_of(if work_ends_notice { :started } else { :completed })
  tendered = min(logged.time_of(:tendered), latest)
  start = min(effective, latest)
  end: Minute = min(effective + logged.port.notice_period.minutes, latest)
  [
    Spell {
      kind: :stoppage(:notice),
      from: logged.time_of(:arrived),
      to: tendered,
      label: "awaiting notice",
    },
    Spell { kind: :stoppage(:notice), from: tendered, to: start, label: "awaiting office hours" },
    Spell { kind: :stoppage(:notice), from: start, to: end, label: "notice period" },
  ]
}
