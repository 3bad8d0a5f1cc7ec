// Explains the difference between the two counters' bills by the costs of their disagreements.
import ./comparison { Disagreement, are_disagreements, compare, extra_demurrage }
import ./pricing { bill, billed, cents, hatch_minutes_per_day, price }
import ./terms { Money, Terms }
import ./timesheet { Timesheet }

pub data Reconciliation {
  by_port: List<List<Disagreement>>,
  old_bill: Money,
  cost: Money,      // of all the disagreements
  rounding: Money,  // left over because each cost and each port's demurrage is rounded by itself
  new_bill: Money,
}

// Says that this time doesn't come to a whole number of cents.
spec fn is_rounded(hatch_minutes: Int, terms: Terms) -> Bool {
  cents(hatch_minutes, terms) * hatch_minutes_per_day(terms)
    != terms.demurrage_per_day.units * hatch_minutes
}

spec fn extra(it: Disagreement) -> Int {
  (it.by_new.demurrage - it.by_old.demurrage) * (it.to - it.from)
}

spec fn cost_in_cents(found: [Disagreement], terms: Terms) -> Int {
  found.sum(it => cents(extra(it), terms))
}

spec fn rounded_totals(sheets: [Timesheet], terms: Terms) -> Int {
  sheets.count(sheet => is_rounded(sheet.demurrage, terms))
}

spec fn rounded_costs(found: [Disagreement], terms: Terms) -> Int {
  found.count(it => is_rounded(extra(it), terms))
}

// Takes each counter's timesheets for the same calls.
pub fn reconcile(by_old: [Timesheet], by_new: [Timesheet], terms: Terms) -> Reconciliation {
  require by_old.size == by_new.size
  claim result.by_port.size == by_old.size
  claim every at in 0..by_old.size {
    are_disagreements(result.by_port[at], by_old[at], by_new[at])
  }

  claim result.old_bill.units == billed(by_old, terms)
  claim result.new_bill.units == billed(by_new, terms)
  claim result.cost.units == result.by_port.sum(found => cost_in_cents(found, terms))
  claim result.old_bill.units + result.cost.units + result.rounding.units == result.new_bill.units

  // **No money hides in the rounding.** It's at most half a cent for each amount that was rounded.
  claim 2 * result.rounding.units.abs()
    <= rounded_totals(by_old, terms)
      + rounded_totals(by_new, terms)
      + result.by_port.sum(found => rounded_costs(found, terms))

  var by_port = List<List<Disagreement>>(), cost: Money = 0
  for at, old_sheet in by_old {
    invariant by_port.size == at
    invariant every done in 0..at { are_disagreements(by_port[done], by_old[done], by_new[done]) }
    invariant cost.units == by_port.sum(found => cost_in_cents(found, terms))
    invariant 2 * (billed(by_new[..at], terms) - billed(by_old[..at], terms) - cost.units).abs()
      <= rounded_totals(by_old[..at], terms)
        + rounded_totals(by_new[..at], terms)
        + by_port.sum(found => rounded_costs(found, terms))

    found = compare(old_sheet, by_new[at])
    proof port_rounding_is_small(old_sheet, by_new[at], found, terms)
    cost += port_cost(found, terms)
    by_port.push(found)
  }

  old_bill = bill(by_old, terms)
  new_bill = bill(by_new, terms)
  Reconciliation { by_port, old_bill, cost, rounding: new_bill - old_bill - cost, new_bill }
}

fn port_cost(found: [Disagreement], terms: Terms) -> Money {
  claim result.units == cost_in_cents(found, terms)

  found.sum(it => price(it.demurrage(), terms))
}

// The time adds up exactly, so all that's left over is what rounding added to each amount.
proof fn port_rounding_is_small(
  by_old: Timesheet,
  by_new: Timesheet,
  found: [Disagreement],
  terms: Terms,
) {
  require extra_demurrage(found) == by_new.demurrage - by_old.demurrage

  spec difference = cents(by_new.demurrage, terms) - cents(by_old.demurrage, terms)
  claim 2 * (difference - cost_in_cents(found, terms)).abs()
    <= rounded_totals([by_old, by_new], terms) + rounded_costs(found, terms)

  costs_are_nearly_exact(found, terms)
}

proof fn costs_are_nearly_exact(found: [Disagreement], terms: Terms) {
  spec exact = terms.demurrage_per_day.units * extra_demurrage(found)
  spec per_day = hatch_minutes_per_day(terms)
  claim 2 * (cost_in_cents(found, terms) * per_day - exact).abs()
    <= per_day * rounded_costs(found, terms)

  if found.size > 0 { costs_are_nearly_exact(found[..found.size - 1], terms) }
}
