// The new counter. It asks of each hatch whether anything excuses it, so overlapping stoppages
// can't be deducted twice, and the end of one can't restart a hatch that another still holds.
import ./spells { Cause, Spell, includes, is_on_overtime }
import ./timesheet { Line, Minute, Timesheet, max_hatches }

pub type HatchCount = Int where 1 <= it <= max_hatches

// What the contract says about counting.
pub data Rules {
  hatches: HatchCount,
  exceptions: List<Cause>,               // these stop the clock while there's allowance left
  exceptions_on_demurrage: List<Cause>,  // and these after it has run out
}

// One stay in port, ready to be counted.
pub data Call {
  arrived: Minute,
  completed: Minute,
  sailed: Minute,
  allowed: Minute,      // this port's own allowance, before any is shared
  spells: List<Spell>,  // these may overlap, and come in any order
} where arrived <= completed <= sailed

// The contract's rule for one hatch in one minute, in the words that the claims use.
pub spec fn is_excused(spells: [Spell], exceptions: [Cause], hatch: Int, minute: Int) -> Bool {
  any spell in spells {
    spell.kind is :stoppage(cause)
      and exceptions.has(cause)
      and spell.covers(hatch, minute)
      and not (cause is :holiday | :sunday and is_on_overtime(spells, hatch, minute))
  }
}

pub spec fn unexcused(spells: [Spell], exceptions: [Cause], hatches: Int, minute: Int) -> Int {
  range_list(1, hatches + 1).count(hatch => not is_excused(spells, exceptions, hatch, minute))
}

// Says that `line` has `minute` right. The hatches that nothing excuses are taken from the
// allowance as far as it goes, and the rest are demurrage.
pub spec fn is_right(line: Line, call: Call, rules: Rules, minute: Int) -> Bool {
  left = line.left_at(minute)
  exceptions = if left > 0 { rules.exceptions } else { rules.exceptions_on_demurrage }
  due = if minute < call.completed {
    unexcused(call.spells, exceptions, rules.hatches, minute)
  } else {
    0
  }

  line.allowance == min(due, left) and line.demurrage == due - line.allowance
}

// Says that a line harms neither side. It counts no less than nothing and no more than the whole
// ship, it doesn't overdraw the allowance, and it only charges if it leaves none.
pub spec fn is_fair(line: Line, hatches: Int) -> Bool {
  line.allowance >= 0
    and line.demurrage >= 0
    and line.allowance + line.demurrage <= hatches
    and left_after(line) >= 0
    and (line.demurrage == 0 or left_after(line) == 0)
}

spec fn left_after(line: Line) -> Int { line.left_at(line.to) }

// Says that each line starts with the allowance that the one before it left.
pub spec fn counts_down(lines: [Line], allowance: Int) -> Bool {
  (lines.size == 0 or lines[0].left == allowance)
    and every at in 1..lines.size { lines[at].left == left_after(lines[at - 1]) }
}

// Says that `sheet` is the right statement of a call that begins with `allowance` in hand.
pub spec fn is_statement(sheet: Timesheet, call: Call, rules: Rules, allowance: Int) -> Bool {
  sheet.from == call.arrived
    and sheet.to == call.sailed
    and counts_down(sheet.lines, allowance)
    and every line in sheet.lines {
      is_fair(line, rules.hatches)
        and every minute in line.from..line.to { is_right(line, call, rules, minute) }
    }
    and 0 <= sheet.allowance_used <= allowance
    and (sheet.demurrage == 0 or sheet.allowance_used == allowance)
}

// Returns the statement of a call that begins with `allowance` hatch-minutes in hand.
pub fn count(call: Call, rules: Rules, allowance: Int) -> Timesheet {
  require allowance >= 0
  claim is_statement(result, call, rules, allowance)

  var sheet = Timesheet.new(call.arrived), left = allowance
  while sheet.to < call.sailed {
    // Each line so far took up the allowance where the one before it left off.
    invariant counts_down(sheet.lines, allowance)
    invariant left == if sheet.lines.last() is some(last) { left_after(last) } else { allowance }
    invariant left <= allowance and sheet.allowance_used == allowance - left

    // Nothing is charged until the allowance is gone, and it never comes back.
    invariant sheet.demurrage == 0 or left == 0

    line = next_line(call, rules, sheet.to, left)
    left = line.left_after()
    sheet.add(line)
  }

  sheet
}

// Returns the line that starts at `from`. It lasts until something happens in port, or until the
// allowance runs out.
fn next_line(call: Call, rules: Rules, from: Minute, left: Int) -> Line {
  require from < call.sailed, left >= 0
  claim result.from == from and result.to <= call.sailed and result.left == left
  claim every minute in result.from..result.to { is_right(result, call, rules, minute) }
  claim is_fair(result, rules.hatches)

  if from >= call.completed {
    return Line {
      from,
      to: call.sailed,
      allowance: 0,
      demurrage: 0,
      left,
      remark: "cargo completed",
    }
  }

  exceptions = if left > 0 { rules.exceptions } else { rules.exceptions_on_demurrage }
  (stoppages, overtime) = going_on(call.spells, from)
  counting = hatches_counting(stoppages, overtime, exceptions, rules.hatches)
  allowance = min(counting, left)
  change = next_change(call, from)

  // Until then the same spells are going on, so the same hatches are excused.
  prove every minute in from..change {
    every hatch: Int {
      is_excused(call.spells, exceptions, hatch, minute)
        == is_held(stoppages, overtime, exceptions, hatch)
    }
  }

  // If the allowance runs out partway through a minute, that minute gets a line of its own.
  to = if allowance == 0 { change } else { from + min(change - from, left / allowance) }
  remark = describe(stoppages + overtime, exceptions, counting, rules.hatches)
  Line { from, to, allowance, demurrage: counting - allowance, left, remark }
}

// Returns the stoppages and the overtime that are going on in this minute.
fn going_on(spells: [Spell], now: Minute) -> (List<Spell>, List<Spell>) {
  claim result.0 == spells.filter(it => it.from <= now < it.to and it.kind != :overtime)
  claim result.1 == spells.filter(it => it.from <= now < it.to and it.kind == :overtime)

  var stoppages = List<Spell>(), overtime = List<Spell>()
  for spell in spells {
    if spell.to <= now or now < spell.from { continue }
    if spell.kind == :overtime { overtime.push(spell) } else { stoppages.push(spell) }
  }

  (stoppages, overtime)
}

// Returns how many of the ship's hatches no excepted stoppage holds. A day off doesn't hold one
// that's on overtime.
fn hatches_counting(
  stoppages: [Spell],
  overtime: [Spell],
  exceptions: [Cause],
  hatches: HatchCount,
) -> Int {
  claim 0 <= result <= hatches
  claim result == range_list(1, hatches + 1)
    .count(hatch => not is_held(stoppages, overtime, exceptions, hatch))

  var counting = 0
  for hatch in 1..hatches + 1 {
    is_worked = overtime.any(spell => spell.is_at(hatch))
    is_stopped = stoppages.any(
      stoppage => stoppage.is_at(hatch)
        and stoppage.is_excepted(exceptions)
        and not (is_worked and stoppage.is_day_off())
    )
    if not is_stopped { counting += 1 }
  }

  counting
}

spec fn is_held(stoppages: [Spell], overtime: [Spell], exceptions: [Cause], hatch: Int) -> Bool {
  any stoppage in stoppages {
    stoppage.kind is :stoppage(cause)
      and exceptions.has(cause)
      and includes(stoppage.hatches, hatch)
      and not (cause is :holiday | :sunday
        and any spell in overtime { includes(spell.hatches, hatch) })
  }
}

// Returns the first minute after `now` at which a spell begins or ends, or the cargo completes.
fn next_change(call: Call, now: Minute) -> Minute {
  require now < call.completed
  claim now < result <= call.completed
  claim every spell in call.spells {
    not (now < spell.from < result) and not (now < spell.to < result)
  }

  var change = call.completed
  for spell in call.spells {
    if now < spell.from < change { change = spell.from }
    if now < spell.to < change { change = spell.to }
  }

  change
}

// Names every spell, even a stoppage that doesn't stop the clock, since a reader will look for it.
fn describe(take current: List<Spell>, exceptions: [Cause], counting: Int, hatches: Int) -> Text {
  if current.is_empty() { return "time counts" }
  var names = List<Text>()
  for spell in take current {
    applies = spell.kind == :overtime or spell.is_excepted(exceptions)
    names.push(if applies { take spell.label } else { "{spell.label} (not excepted)" })
  }

  labels = names.join(" + ")
  if 0 < counting < hatches { "{labels}: {counting}/{hatches} counts" } else { labels }
}
