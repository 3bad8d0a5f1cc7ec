// Turns counted time into money.
import ./terms { Money, Terms }
import ./timesheet { Timesheet }

// The hatch-minutes that a day's rate pays for.
pub spec fn hatch_minutes_per_day(terms: Terms) -> Int { 1440 * terms.hatches }

// The contract's price of this time, in cents.
pub spec fn cents(hatch_minutes: Int, terms: Terms) -> Int {
  opaque

  spec per_day = hatch_minutes_per_day(terms)
  claim 2 * (result * per_day - terms.demurrage_per_day.units * hatch_minutes).abs() <= per_day

  share = terms.demurrage_per_day.units * hatch_minutes
  nearest = (2 * share.abs() + hatch_minutes_per_day(terms)) / (2 * hatch_minutes_per_day(terms))
  if share < 0 { -nearest } else { nearest }
}

// Returns what this time comes to at the demurrage rate. Half a cent rounds away from zero.
pub fn price(hatch_minutes: Int, terms: Terms) -> Money {
  // The price is the exact share of a day's rate, to the nearest cent.
  claim 2
      * (result.units * 1440 * terms.hatches - terms.demurrage_per_day.units * hatch_minutes).abs()
    <= 1440 * terms.hatches
  claim result.units == cents(hatch_minutes, terms)

  rate: Money = terms.demurrage_per_day
  rate.mul_div(hatch_minutes, 24 * 60 * terms.hatches, :half_up)
    else panic("the limits on the rate and the dates keep this in range")
}

pub spec fn billed(sheets: [Timesheet], terms: Terms) -> Int {
  sheets.sum(sheet => cents(sheet.demurrage, terms))
}

// Each port's demurrage is rounded once, and the bill is their sum.
pub fn bill(sheets: [Timesheet], terms: Terms) -> Money {
  claim result.units == billed(sheets, terms)

  // A voyage that's never on demurrage costs nothing, and time that's saved isn't paid back.
  claim if sheets.all(sheet => sheet.demurrage == 0) { result == 0 }
  claim if sheets.all(sheet => sheet.demurrage >= 0) { result >= 0 }

  sheets.sum(sheet => price(sheet.demurrage, terms))
}
