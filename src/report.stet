// Lays out the statements as plain text.
import printf
import unicode
import ./port_log { Visit }
import ./pricing { bill, price }
import ./terms { Money, Terms }
import ./timesheet { Timesheet }

pub fn heading(terms: Terms) -> Text {
  rate = money(terms.demurrage_per_day, terms)
  plain("{terms.vessel}: {terms.hatches.with_noun("hatch", "hatches")}, demurrage {rate} a day")
    + "\n{terms.sharing.meaning}\n"
}

// Returns one counter's statement, given its timesheet for each visit.
pub fn statement(title: Str, terms: Terms, visits: [Visit], sheets: [Timesheet]) -> Text {
  var text = "\n{title}\n"
  for at, visit in visits {
    sheet = sheets[at]
    clock = visit.port.time_zone
    var rows: List<List<Text>> = [["From", "To", "Allowance", "Left", "Demurrage", "Remarks"]]
    for line in sheet.lines {
      rows.push([
        clock.show(line.from),
        clock.show(line.to),
        span(line.allowance * line.minutes(), terms),
        span(line.left_after(), terms),
        span(line.demurrage * line.minutes(), terms),
        line.remark,
      ])
    }

    due = money(price(sheet.demurrage, terms), terms)
    rows.push([
      "Total",
      "",
      span(sheet.allowance_used, terms),
      "",
      span(sheet.demurrage, terms),
      due,
    ])
    text.add("\n{port_heading(visit)}\n")
    text.add(unicode.format_table(rows, [:left, :left, :right, :right, :right]))
  }

  text + "\nDemurrage due: {money(bill(sheets, terms), terms)}\n"
}

fn port_heading(visit: Visit) -> Text {
  port = visit.port
  arrived = port.time_zone.date(visit.time_of(:arrived))
  "{plain(port.name)}, arrived {arrived}, allowed {port.allowance} ({port.time_zone} time)"
}

// Shows hatch-minutes as the whole ship's time, to the nearest second.
fn span(hatch_minutes: Int, terms: Terms) -> Text {
  if hatch_minutes == 0 { return "-" }
  seconds = (hatch_minutes.abs() * 60 + terms.hatches / 2) / terms.hatches
  sign = if hatch_minutes < 0 { "-" } else { "" }
  "{sign}{seconds / 3600}:{(seconds / 60 % 60).zero_pad(2)}:{(seconds % 60).zero_pad(2)}"
}

fn money(amount: Money, terms: Terms) -> Text {
  "{plain(terms.currency)} {amount.text().with_commas()}"
}

fn plain(text: Str) -> Text { printf.replace_control_chars(text) }
