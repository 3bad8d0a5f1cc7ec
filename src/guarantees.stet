// What each side can rely on in a minute that the new counter has right. `counting.count` claims
// that it has every minute right, so these hold of every statement. Nothing here is run.
import ./counting { Call, Rules, is_right, unexcused }
import ./spells { Cause, Spell, is_on_overtime, is_stopped }
import ./terms { Terms }
import ./timesheet { Line }

// **Once on demurrage, always on demurrage.** With no allowance left, a minute of the cargo's time
// is charged in full unless a stoppage that still applies is going on.
pub proof fn only_listed_exceptions_stop_demurrage(
  line: Line,
  call: Call,
  rules: Rules,
  minute: Int,
) {
  require is_right(line, call, rules, minute), minute < call.completed
  require line.left_at(minute) == 0
  require every spell in call.spells {
    not (spell.from <= minute < spell.to
      and spell.kind is :stoppage(cause)
      and rules.exceptions_on_demurrage.has(cause))
  }

  claim line.demurrage == rules.hatches
}

// **Overtime only takes away days off.** It adds at most one to a minute's count for each hatch
// that's on it, and never makes a hatch count that's held by any other excepted stoppage.
pub proof fn overtime_counts_only_what_is_worked(
  line: Line,
  call: Call,
  rules: Rules,
  minute: Int,
) {
  spec left = line.left_at(minute)
  spec exceptions = if left > 0 { rules.exceptions } else { rules.exceptions_on_demurrage }
  spec hatches = range_list(1, rules.hatches + 1)
  spec counted = line.allowance + line.demurrage

  require is_right(line, call, rules, minute), minute < call.completed

  spec stoppages = call.spells.filter(it => it.kind != :overtime)
  spec without = unexcused(stoppages, exceptions, rules.hatches, minute)
  claim without <= counted
  claim counted <= without + hatches.count(hatch => is_on_overtime(call.spells, hatch, minute))
  claim counted <= hatches.count(hatch => not is_idle(call.spells, exceptions, hatch, minute))
}

// Says that excepted rain, breakdown, strike, shifting or notice holds the hatch.
spec fn is_idle(spells: [Spell], exceptions: [Cause], hatch: Int, minute: Int) -> Bool {
  any spell in spells {
    spell.kind is :stoppage(cause)
      and cause is :rain | :breakdown | :strike | :shifting | :notice
      and exceptions.has(cause)
      and spell.covers(hatch, minute)
  }
}

// **Notice and shifts cost no allowance,** whatever the terms say, whatever else is going on and
// whichever hatches are on overtime. They're only charged for if there's none left, and the terms
// don't except them on demurrage.
pub proof fn notice_and_shifting_are_free(
  line: Line,
  call: Call,
  terms: Terms,
  cause: Cause,
  minute: Int,
) {
  spec left = line.left_at(minute)

  require cause is :notice | :shifting
  require is_right(line, call, terms.rules(), minute), left >= 0
  require every hatch: Int { is_stopped(call.spells, cause, hatch, minute) }

  claim line.allowance == 0
  claim if left > 0 or terms.exceptions_on_demurrage.has(cause) { line.demurrage == 0 }
}

// **A shift stops demurrage exactly when the terms list it.** If they do, no hatch is charged for,
// even on overtime. If they don't, just the same hatches are as would be without the shift.
pub proof fn shifting_stops_demurrage_if_listed(line: Line, call: Call, terms: Terms, minute: Int) {
  spec rules = terms.rules()
  spec others = call.spells.filter(it => it.kind != :stoppage(:shifting))

  require is_right(line, call, rules, minute), minute < call.completed
  require line.left_at(minute) == 0

  spec is_listed = terms.exceptions_on_demurrage.has(:shifting)
  claim if is_listed and every hatch: Int { is_stopped(call.spells, :shifting, hatch, minute) } {
    line.demurrage == 0
  }

  claim if not is_listed {
    line.demurrage == unexcused(others, rules.exceptions_on_demurrage, rules.hatches, minute)
  }
}
