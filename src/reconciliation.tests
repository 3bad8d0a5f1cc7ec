import ./helpers { sample_terms }
import ./timesheet { Line, Pace }

// Has a line of one minute for each of these amounts of demurrage.
fn sheet_of(charges: [Pace]) -> Timesheet {
  var sheet = Timesheet.new(0)
  for demurrage in charges {
    sheet.add(Line {
      from: sheet.to,
      to: sheet.to + 1,
      allowance: 0,
      demurrage,
      left: 0,
      remark: "",
    })
  }

  sheet
}

test "rounding can reach half a cent for each amount that was rounded" {
  // A hatch-minute costs half a cent, so the four costs are rounded and the ports' totals aren't.
  contract = Terms { ..terms.read(sample_terms), demurrage_per_day: 36, hatches: 5 }
  low = sheet_of([1, 1])
  high = sheet_of([2, 2])

  dearer = reconcile([low, low], [high, high], contract)
  expect dearer.old_bill == 0.02 and dearer.new_bill == 0.04
  expect dearer.cost == 0.04 and dearer.rounding == -0.02

  cheaper = reconcile([high, high], [low, low], contract)
  expect cheaper.cost == -0.04 and cheaper.rounding == 0.02
}
