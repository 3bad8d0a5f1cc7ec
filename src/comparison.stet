// Finds the intervals of a call that the two counters count differently.
import ./timesheet { Line, Minute, Timesheet }

// An interval, and the line of each statement that it's part of.
pub data Disagreement { from: Minute, to: Minute, by_old: Line, by_new: Line }

// The hatch-minutes that the new counter takes from the allowance here, less the old one's.
pub fn Disagreement.allowance(self) -> Int {
  claim result == extra_allowance([self])

  (@by_new.allowance - @by_old.allowance) * (@to - @from)
}

// The hatch-minutes that the new counter charges for here, less the old one's.
pub fn Disagreement.demurrage(self) -> Int {
  claim result == extra_demurrage([self])

  (@by_new.demurrage - @by_old.demurrage) * (@to - @from)
}

spec fn differ(a: Line, b: Line) -> Bool {
  a.allowance != b.allowance or a.demurrage != b.demurrage
}

// Says that a disagreement is exactly the time that two differing lines have in common.
spec fn is_between(it: Disagreement, by_old: [Line], by_new: [Line]) -> Bool {
  by_old.has(it.by_old)
    and by_new.has(it.by_new)
    and differ(it.by_old, it.by_new)
    and it.from == max(it.by_old.from, it.by_new.from)
    and it.to == min(it.by_old.to, it.by_new.to)
    and it.from < it.to
}

// Says that `found` has each pair of differing lines whose time in common begins before `until`.
spec fn is_complete(found: [Disagreement], by_old: [Line], by_new: [Line], until: Int) -> Bool {
  every a in by_old {
    every b in by_new {
      if differ(a, b) and max(a.from, b.from) < min(min(a.to, b.to), until) {
        any it in found { it.by_old == a and it.by_new == b }
      }
    }
  }
}

// Says that `found` is exactly the intervals that the statements count differently, in order.
pub spec fn are_disagreements(found: [Disagreement], by_old: Timesheet, by_new: Timesheet) -> Bool {
  every it in found { is_between(it, by_old.lines, by_new.lines) }
    and is_complete(found, by_old.lines, by_new.lines, by_old.to)
    and every at in 1..found.size { found[at - 1].to <= found[at].from }
}

spec fn extra_allowance(found: [Disagreement]) -> Int {
  found.sum(it => (it.by_new.allowance - it.by_old.allowance) * (it.to - it.from))
}

pub spec fn extra_demurrage(found: [Disagreement]) -> Int {
  found.sum(it => (it.by_new.demurrage - it.by_old.demurrage) * (it.to - it.from))
}

// The demurrage up to `minute`, which is on line number `at` or else ends the statement.
spec fn charged(lines: [Line], at: Int, minute: Int) -> Int {
  lines[..at].sum(line => line.demurrage * (line.to - line.from))
    + if at < lines.size { lines[at].demurrage * (minute - lines[at].from) } else { 0 }
}

// The allowance that's used up to `minute`, likewise.
spec fn used(lines: [Line], at: Int, minute: Int) -> Int {
  lines[..at].sum(line => line.allowance * (line.to - line.from))
    + if at < lines.size { lines[at].allowance * (minute - lines[at].from) } else { 0 }
}

spec fn is_at(sheet: Timesheet, at: Int, minute: Int) -> Bool {
  if minute == sheet.to {
    at == sheet.lines.size
  } else {
    0 <= at < sheet.lines.size and sheet.lines[at].covers(minute)
  }
}

// Returns the disagreements in order of time. Lines that differ only in their remarks agree.
pub fn compare(by_old: Timesheet, by_new: Timesheet) -> List<Disagreement> {
  require by_old.from == by_new.from, by_old.to == by_new.to
  claim are_disagreements(result, by_old, by_new)
  claim extra_allowance(result) == by_new.allowance_used - by_old.allowance_used
  claim extra_demurrage(result) == by_new.demurrage - by_old.demurrage

  var found = List<Disagreement>(), from = by_old.from, old_at = 0, new_at = 0
  while from < by_old.to {
    invariant from <= by_old.to and is_at(by_old, old_at, from) and is_at(by_new, new_at, from)
    invariant from == by_old.to or from == max(by_old.lines[old_at].from, by_new.lines[new_at].from)
    invariant every it in found { is_between(it, by_old.lines, by_new.lines) and it.to <= from }
    invariant is_complete(found, by_old.lines, by_new.lines, from)
    invariant every at in 1..found.size { found[at - 1].to <= found[at].from }
    invariant extra_allowance(found)
      == used(by_new.lines, new_at, from) - used(by_old.lines, old_at, from)
    invariant extra_demurrage(found)
      == charged(by_new.lines, new_at, from) - charged(by_old.lines, old_at, from)

    old_line = by_old.lines[old_at]
    new_line = by_new.lines[new_at]
    to = min(old_line.to, new_line.to)
    if old_line.allowance != new_line.allowance or old_line.demurrage != new_line.demurrage {
      found.push(Disagreement { from, to, by_old: old_line, by_new: new_line })
    }

    if old_line.to == to { old_at += 1 }
    if new_line.to == to { new_at += 1 }
    from = to
  }

  found
}
