// Gathers all that can stop the clock in a call: the notice period, the calendar's days off and
// the log's stoppages.
import ./counting { Call, Stoppage }
import ./holidays { Holidays }
import ./port_log { Visit }
import ./terms { Port, Terms }
import ./timesheet { Minute }
import ./voyage { Leg }

pub fn leg(visit: Visit, terms: Terms) -> Leg {
  arrived = visit.time_of(:arrived)
  completed = visit.time_of(:completed)
  stoppages = notice(visit, terms.work_ends_notice)
    + days_off(visit.port, arrived, completed)
    + visit.stoppages
  call = Call { arrived, completed, sailed: visit.time_of(:sailed), stoppages }
  Leg { call, allowed: visit.port.allowance.minutes }
}

// The notice period runs by the clock on the wall, through rain and holidays.
fn notice(visit: Visit, work_ends_notice: Bool) -> List<Stoppage> {
  tendered = visit.time_of(:tendered)
  latest = visit.time_of(if work_ends_notice { :started } else { :completed })
  end: Minute = min(tendered + visit.port.notice_period.minutes, latest)
  [
    Stoppage {
      cause: :notice,
      from: visit.time_of(:arrived),
      to: min(tendered, end),
      label: "awaiting notice",
    },
    Stoppage { cause: :notice, from: min(tendered, end), to: end, label: "notice period" },
  ]
}

fn days_off(port: Port, first: Minute, last: Minute) -> List<Stoppage> {
  clock = port.time_zone
  var stoppages = List<Stoppage>()
  for day in Holidays.days_off(port.country, clock.date(first), clock.date(last)) {
    (from, to) = clock.day(day.date)
    if day.holiday is some(label) {
      stoppages.push(Stoppage { cause: :holiday, from, to, label })
    }

    if day.is_sunday {
      stoppages.push(Stoppage { cause: :sunday, from, to, label: "Sunday" })
    }
  }

  stoppages
}
