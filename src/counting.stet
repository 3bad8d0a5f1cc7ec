// The new counter. It asks of each hatch whether anything excuses it, so overlapping stoppages
// can't be deducted twice, and the end of one can't restart a hatch that another still holds.
import ./timesheet { Line, Minute, Timesheet, max_hatches }

pub type Cause = notice | holiday | sunday | rain | breakdown | strike

pub type HatchCount = Int where 1 <= it <= max_hatches

// What the contract says about counting.
pub data Rules {
  hatches: HatchCount,
  exceptions: List<Cause>,               // these stop the clock while there's allowance left
  exceptions_on_demurrage: List<Cause>,  // and these after it has run out
}

pub data Stoppage {
  cause: Cause,
  from: Minute,
  to: Minute,
  hatches: List<Int> = [],  // numbered from 1, or empty for the whole ship
  label: Text,              // what the statement calls it
}

// One stay in port. The stoppages may overlap, and come in any order.
pub data Call { arrived: Minute, completed: Minute, sailed: Minute, stoppages: List<Stoppage> }
  where arrived <= completed <= sailed

// Returns the statement of a call that begins with `allowance` hatch-minutes in hand.
pub fn count(call: Call, rules: Rules, allowance: Int) -> Timesheet {
  require allowance >= 0

  var sheet = Timesheet.new(call.arrived), left = allowance
  while sheet.to < call.sailed {
    line = next_line(call, rules, sheet.to, left)
    left = line.left_after()
    sheet.add(line)
  }

  sheet
}

// Returns the line that starts at `from`. It lasts until something happens in port, or until the
// allowance runs out.
fn next_line(call: Call, rules: Rules, from: Minute, left: Int) -> Line {
  require from < call.sailed, left >= 0

  if from >= call.completed {
    return Line {
      from,
      to: call.sailed,
      allowance: 0,
      demurrage: 0,
      left,
      remark: "cargo completed",
    }
  }

  exceptions = if left > 0 { rules.exceptions } else { rules.exceptions_on_demurrage }
  current = call.stoppages.filter(stoppage => stoppage.from <= from < stoppage.to)
  counting = hatches_counting(current, exceptions, rules.hatches)
  allowance = min(counting, left)
  change = next_change(call, from)

  // If the allowance runs out partway through a minute, that minute gets a line of its own.
  to = if allowance == 0 { change } else { from + min(change - from, left / allowance) }
  remark = describe(current, exceptions, counting, rules.hatches)
  Line { from, to, allowance, demurrage: counting - allowance, left, remark }
}

// Returns how many of the ship's hatches no excepted stoppage holds.
fn hatches_counting(current: [Stoppage], exceptions: [Cause], hatches: HatchCount) -> Int {
  var counting = 0
  for hatch in 1..hatches + 1 {
    if not current.any(stoppage => exceptions.has(stoppage.cause) and stoppage.holds(hatch)) {
      counting += 1
    }
  }

  counting
}

fn Stoppage.holds(self, hatch: Int) -> Bool { @hatches.is_empty() or @hatches.has(hatch) }

// Returns the first minute after `now` at which a stoppage begins or ends, or the cargo completes.
fn next_change(call: Call, now: Minute) -> Minute {
  var change = call.completed
  for stoppage in call.stoppages {
    if now < stoppage.from < change { change = stoppage.from }
    if now < stoppage.to < change { change = stoppage.to }
  }

  change
}

// Names every stoppage, even those that don't stop the clock, since a reader will look for them.
fn describe(current: [Stoppage], exceptions: [Cause], counting: Int, hatches: Int) -> Text {
  if current.is_empty() { return "time counts" }
  labels = current
    .map(stoppage => {
      if exceptions.has(stoppage.cause) {
        stoppage.label
      } else {
        "{stoppage.label} (not excepted)"
      }
    })
    .join(" + ")

  if 0 < counting < hatches { "{labels}: {counting}/{hatches} counts" } else { labels }
}
