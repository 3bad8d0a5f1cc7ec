// Each row is a line's end, its allowance and its demurrage. The first starts at minute 0.
fn sheet_of(rows: [(Minute, timesheet.Pace, timesheet.Pace)]) -> Timesheet {
  var sheet = Timesheet.new(0)
  for (to, allowance, demurrage) in rows {
    sheet.add(Line { from: sheet.to, to, allowance, demurrage, left: 0, remark: "until {to}" })
  }

  sheet
}

test "statements that are only cut up differently agree" {
  expect compare(sheet_of([(10, 5, 0)]), sheet_of([(3, 5, 0), (10, 5, 0)])).is_empty()
  expect compare(sheet_of([]), sheet_of([])).is_empty()
}

test "disagreements are listed even when they cancel out" {
  by_old = sheet_of([(10, 5, 0), (20, -5, 0), (40, 5, 0), (50, 0, 5)])
  by_new = sheet_of([(10, 5, 0), (30, 0, 0), (35, 5, 0), (45, 0, 5), (50, 0, 0)])
  expect compare(by_old, by_new).map(it => "{it.from}-{it.to} {it.allowance()} {it.demurrage()}")
    == ["10-20 50 0", "20-30 -50 0", "35-40 -25 25", "45-50 0 -25"]
}
