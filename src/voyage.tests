import ./timesheet { Minute }

const two_hatches = Rules { hatches: 2, exceptions: [], exceptions_on_demurrage: [] }

// Returns the minutes of demurrage at ports that are each allowed 100, and take these times.
fn demurrage_after(minutes: [Minute], sharing: Sharing) -> List<Int> {
  calls = minutes.map(taken => Call {
    arrived: 0,
    completed: taken,
    sailed: taken,
    allowed: 100,
    spells: [],
  })

  count(calls, two_hatches, sharing).map(sheet => sheet.demurrage / 2)
}

test "time saved at an early port helps a later one only if it's shared" {
  expect demurrage_after([60, 90, 170], :separate) == [0, 0, 70]
  expect demurrage_after([60, 90, 170], each(:carry_forward, :reversible)) == [0, 0, 20]
}

test "time saved at a later port helps an earlier one only if it's reversible" {
  expect demurrage_after([150, 20], each(:separate, :carry_forward)) == [50, 0]
  expect demurrage_after([150, 20], :reversible) == [0, 0]
}

test "time that's been charged for isn't also taken from the next port" {
  expect demurrage_after([250, 100], :carry_forward) == [150, 0]
  expect demurrage_after([250, 100], :reversible) == [50, 100]
}
