import ./helpers { sample_terms }
import ./terms { DailyRate }
import ./timesheet { max_hatches }

fn at_rate(demurrage_per_day: DailyRate) -> Terms {
  Terms { ..terms.read(sample_terms), demurrage_per_day, hatches: 5 }
}

test "part of a day costs its share of the rate" {
  expect price(1440 * 5, at_rate(18_000)) == 18_000 and price(1, at_rate(18_000)) == 2.50
  expect price(1, at_rate(36)) == 0.01 and price(-1, at_rate(36)) == -0.01
  expect price(1, at_rate(35.99)) == 0
}

test "the longest stay at the highest rate has a price" {
  largest = Terms { ..at_rate(1_000_000_000), hatches: max_hatches }
  expect price((1 << 32) * max_hatches, largest) == 2_982_616_177_777_777.78
}
