// Counts a whole voyage, passing unused time between its ports as the terms permit.
import ./counting { Call, Rules, is_statement }
import ./timesheet { Timesheet }

pub table Sharing | meaning: Str {
  separate        | "Each port has only its own allowance."
  carry_forward   | "Time that a port leaves unused passes to the next."
  reversible      | "The ports' allowances are added together, and used in order."
}

// The hatch-minutes that the contract gives these ports.
spec fn granted(calls: [Call], rules: Rules) -> Int {
  calls.sum(call => call.allowed * rules.hatches)
}

spec fn used(sheets: [Timesheet]) -> Int { sheets.sum(sheet => sheet.allowance_used) }

// The allowance in hand on arriving at port number `at`, given the statements of those before it.
spec fn opening(
  calls: [Call],
  rules: Rules,
  sharing: Sharing,
  earlier: [Timesheet],
  at: Int,
) -> Int {
  match sharing {
    :separate => calls[at].allowed * rules.hatches
    :carry_forward => granted(calls[..at + 1], rules) - used(earlier)
    :reversible => granted(calls, rules) - used(earlier)
  }
}

// Returns a statement for each call. It uses no port, so the old counter has no say in it.
pub fn count(calls: [Call], rules: Rules, sharing: Sharing) -> List<Timesheet> uses nothing {
  claim result.size == calls.size
  claim every at in 0..calls.size {
    is_statement(result[at], calls[at], rules, opening(calls, rules, sharing, result[..at], at))
  }

  // No time is made up, and none is borrowed from another port without permission.
  claim used(result) <= granted(calls, rules)
  claim if sharing == :separate {
    every at in 0..calls.size {
      result[at].allowance_used <= calls[at].allowed * rules.hatches
    }
  }

  var sheets = List<Timesheet>()
  var unused = if sharing == :reversible {
    calls.sum(call => call.allowed * rules.hatches)
  } else {
    0
  }

  for at, call in calls {
    invariant sheets.size == at and unused >= 0
    invariant match sharing {
      :separate => used(sheets) <= granted(calls[..at], rules)
      :carry_forward => unused == granted(calls[..at], rules) - used(sheets)
      :reversible => unused == granted(calls, rules) - used(sheets)
    }

    own = call.allowed * rules.hatches
    allowance = match sharing {
      :separate => own
      :carry_forward => unused + own
      :reversible => unused
    }

    sheet = counting.count(call, rules, allowance)
    unused = allowance - sheet.allowance_used
    sheets.push(sheet)
  }

  sheets
}
