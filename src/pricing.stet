// Turns counted time into money.
import ./terms { Money, Terms }
import ./timesheet { Timesheet }

// Returns what this time comes to at the demurrage rate. Half a cent rounds away from zero.
pub fn price(hatch_minutes: Int, terms: Terms) -> Money {
  // The price is the exact share of a day's rate, to the nearest cent.
  claim 2
      * (result.units * 1440 * terms.hatches - terms.demurrage_per_day.units * hatch_minutes).abs()
    <= 1440 * terms.hatches

  rate: Money = terms.demurrage_per_day
  rate.mul_div(hatch_minutes, 24 * 60 * terms.hatches, :half_up)
    else panic("the limits on the rate and the dates keep this in range")
}

// Each port's demurrage is rounded once, and the bill is their sum.
pub fn bill(sheets: [Timesheet], terms: Terms) -> Money {
  sheets.sum(sheet => price(sheet.demurrage, terms))
}
