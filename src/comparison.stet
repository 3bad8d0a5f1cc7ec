// Finds the intervals of a call that the two counters count differently.
import ./timesheet { Line, Minute, Timesheet }

// An interval, and the line of each statement that it's part of.
pub data Disagreement { from: Minute, to: Minute, by_old: Line, by_new: Line }

// The hatch-minutes that the new counter takes from the allowance here, less the old one's.
pub fn Disagreement.allowance(self) -> Int {
  (@by_new.allowance - @by_old.allowance) * (@to - @from)
}

// The hatch-minutes that the new counter charges for here, less the old one's.
pub fn Disagreement.demurrage(self) -> Int {
  (@by_new.demurrage - @by_old.demurrage) * (@to - @from)
}

// Returns the disagreements in order of time. Lines that differ only in their remarks agree.
pub fn compare(by_old: Timesheet, by_new: Timesheet) -> List<Disagreement> {
  require by_old.from == by_new.from, by_old.to == by_new.to

  var found = List<Disagreement>(), from = by_old.from, old_at = 0, new_at = 0
  while from < by_old.to {
    old_line = by_old.lines[old_at]
    new_line = by_new.lines[new_at]
    to = min(old_line.to, new_line.to)
    if old_line.allowance != new_line.allowance or old_line.demurrage != new_line.demurrage {
      found.push(Disagreement { from, to, by_old: old_line, by_new: new_line })
    }

    if old_line.to == to { old_at += 1 }
    if new_line.to == to { new_at += 1 }
    from = to
  }

  found
}
