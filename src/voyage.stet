// Counts a whole voyage, passing unused time between its ports as the terms permit.
import ./counting { Call, Rules, is_statement }
import ./timesheet { Minute, Timesheet }

pub table Sharing | meaning: Str {
  separate        | "Each port has only its own allowance."
  carry_forward   | "Time that a port leaves unused passes to the next."
  reversible      | "The ports' allowances are added together, and used in order."
}

// A call, and the minutes that the contract allows for its port.
pub data Leg { call: Call, allowed: Minute }

// The hatch-minutes that the contract gives these ports.
spec fn granted(legs: [Leg], rules: Rules) -> Int { legs.sum(leg => leg.allowed * rules.hatches) }

spec fn used(sheets: [Timesheet]) -> Int { sheets.sum(sheet => sheet.allowance_used) }

// The allowance in hand on arriving at port number `at`, given the statements of those before it.
spec fn opening(legs: [Leg], rules: Rules, sharing: Sharing, earlier: [Timesheet], at: Int) -> Int {
  match sharing {
    :separate => legs[at].allowed * rules.hatches
    :carry_forward => granted(legs[..at + 1], rules) - used(earlier)
    :reversible => granted(legs, rules) - used(earlier)
  }
}

// Returns a statement for each leg. It uses no port, so the old counter has no say in it.
pub fn count(legs: [Leg], rules: Rules, sharing: Sharing) -> List<Timesheet> uses nothing {
  claim result.size == legs.size
  claim every at in 0..legs.size {
    is_statement(result[at], legs[at].call, rules, opening(legs, rules, sharing, result[..at], at))
  }

  // No time is made up, and none is borrowed from another port without permission.
  claim used(result) <= granted(legs, rules)
  claim if sharing == :separate {
    every at in 0..legs.size {
      result[at].allowance_used <= legs[at].allowed * rules.hatches
    }
  }

  var sheets = List<Timesheet>()
  var unused = if sharing == :reversible { legs.sum(leg => leg.allowed * rules.hatches) } else { 0 }
  for at, leg in legs {
    invariant sheets.size == at and unused >= 0
    invariant match sharing {
      :separate => used(sheets) <= granted(legs[..at], rules)
      :carry_forward => unused == granted(legs[..at], rules) - used(sheets)
      :reversible => unused == granted(legs, rules) - used(sheets)
    }

    own = leg.allowed * rules.hatches
    allowance = match sharing {
      :separate => own
      :carry_forward => unused + own
      :reversible => unused
    }

    sheet = counting.count(leg.call, rules, allowance)
    unused = allowance - sheet.allowance_used
    sheets.push(sheet)
  }

  sheets
}

const two_hatches = Rules { hatches: 2, exceptions: [], exceptions_on_demurrage: [] }

// Returns the minutes of demurrage at ports that are each allowed 100, and take these times.
fn demurrage_after(minutes: [Minute], sharing: Sharing) -> List<Int> {
  legs = minutes.map(taken => Leg {
    call: Call { arrived: 0, completed: taken, sailed: taken, spells: [] },
    allowed: 100,
  })

  count(legs, two_hatches, sharing).map(sheet => sheet.demurrage / 2)
}

test "time saved at an early port helps a later one only if it's shared" {
  expect demurrage_after([60, 90, 170], :separate) == [0, 0, 70]
  expect demurrage_after([60, 90, 170], each(:carry_forward, :reversible)) == [0, 0, 20]
}

test "time saved at a later port helps an earlier one only if it's reversible" {
  expect demurrage_after([150, 20], each(:separate, :carry_forward)) == [50, 0]
  expect demurrage_after([150, 20], :reversible) == [0, 0]
}

test "time that's been charged for isn't also taken from the next port" {
  expect demurrage_after([250, 100], :carry_forward) == [150, 0]
  expect demurrage_after([250, 100], :reversible) == [50, 100]
}
