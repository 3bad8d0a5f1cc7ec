// Lays out the statements as plain text.
import printf
import unicode
import ./comparison { Disagreement }
import ./port_clock { PortClock }
import ./port_log { LoggedCall }
import ./pricing { bill, price }
import ./reconciliation { Reconciliation, reconcile }
import ./terms { Money, Terms }
import ./timesheet { Line, Timesheet }

pub fn heading(terms: Terms) -> Text {
  rate = money(terms.demurrage_per_day, terms)
  plain("{terms.vessel}: {terms.hatches.with_noun("hatch", "hatches")}, demurrage {rate} a day")
    + "\n{terms.sharing.meaning}\n"
}

// Returns one counter's statement, given its timesheet for each call.
pub fn statement(title: Str, terms: Terms, log: [LoggedCall], sheets: [Timesheet]) -> Text {
  var text = "\n{title}\n"
  for at, logged in log {
    sheet = sheets[at]
    clock = logged.port.clock
    var rows: List<List<Text>> = [["From", "To", "Allowance", "Left", "Demurrage", "Remarks"]]
    for line in sheet.lines {
      rows.push([
        clock.show(line.from),
        clock.show(line.to),
        span(line.allowance * line.minutes(), terms),
        span(line.left_after(), terms),
        span(line.demurrage * line.minutes(), terms),
        line.remark,
      ])
    }

    due = money(price(sheet.demurrage, terms), terms)
    rows.push([
      "Total",
      "",
      span(sheet.allowance_used, terms),
      "",
      span(sheet.demurrage, terms),
      due,
    ])
    text.add("\n{port_heading(logged)}\n")
    text.add(unicode.format_table(rows, [:left, :left, :right, :right, :right]))
  }

  text + "\nDemurrage due: {money(bill(sheets, terms), terms)}\n"
}

// Returns each interval on which the counters disagree with its cost, and then the two bills.
pub fn disagreements(
  terms: Terms,
  log: [LoggedCall],
  by_old: [Timesheet],
  by_new: [Timesheet],
) -> Text {
  var text = "\nDISAGREEMENTS (new less old)\n\n"
  text.add(
    "Cost is what the interval changes on the bill. Worth is the allowance's difference at the\n"
  )
  text.add("demurrage rate, which only reaches the bill later, if the allowance runs out.\n")

  Reconciliation { by_port, old_bill, cost, rounding, new_bill } = reconcile(by_old, by_new, terms)
  for at, logged in log {
    text.add("\n{port_heading(logged)}\n")
    found = by_port[at]
    text.add(
      if found.is_empty() {
        "The counters agree.\n"
      } else {
        priced(found, logged.port.clock, terms)
      }
    )
  }

  var rows: List<List<Text>> = [
    ["Old counter's bill", money(old_bill, terms)],
    ["Cost of disagreements", money(cost, terms)],
  ]

  if rounding != 0 { rows.push(["Rounding", money(rounding, terms)]) }
  rows.push(["New counter's bill", money(new_bill, terms)])
  "{text}\n{unicode.format_table(rows, [:left, :right])}"
}

fn priced(found: [Disagreement], clock: PortClock, terms: Terms) -> Text {
  var rows: List<List<Text>> = [
    ["From", "To", "Allowance", "Worth", "Demurrage", "Cost", "Old counter | new counter"],
  ]
  for it in found {
    rows.push([
      clock.show(it.from),
      clock.show(it.to),
      span(it.allowance(), terms),
      price(it.allowance(), terms).text().with_commas(),
      span(it.demurrage(), terms),
      price(it.demurrage(), terms).text().with_commas(),
      "{account(it.by_old)} | {account(it.by_new)}",
    ])
  }

  unicode.format_table(rows, [:left, :left, :right, :right, :right, :right])
}

// Two lines may have the same remark, and disagree only about whether any allowance is left.
fn account(line: Line) -> Text {
  if line.left == 0 { "on demurrage, {line.remark}" } else { line.remark }
}

fn port_heading(logged: LoggedCall) -> Text {
  port = logged.port
  arrived = port.clock.date(logged.time_of(:arrived))
  "{plain(port.name)}, arrived {arrived}, allowed {port.allowance} ({port.clock} time)"
}

// Shows hatch-minutes as the whole ship's time, to the nearest second.
fn span(hatch_minutes: Int, terms: Terms) -> Text {
  if hatch_minutes == 0 { return "-" }
  (hours, minutes, seconds) = ship_time(hatch_minutes, terms)
  sign = if hatch_minutes < 0 { "-" } else { "" }
  "{sign}{hours}:{minutes.zero_pad(2)}:{seconds.zero_pad(2)}"
}

// Returns the hours, minutes and seconds, without a sign.
fn ship_time(hatch_minutes: Int, terms: Terms) -> (Int, Int, Int) {
  claim never panics
  claim result.0 >= 0 and 0 <= result.1 < 60 and 0 <= result.2 < 60

  // It's within half a second of the exact time, however many hatches there are.
  spec shown = result.0 * 3600 + result.1 * 60 + result.2
  claim 2 * (shown * terms.hatches - hatch_minutes.abs() * 60).abs() <= terms.hatches

  // The hours come off first, since the whole length in seconds may not fit in an Int.
  hour = 60 * terms.hatches
  seconds = ((hatch_minutes % hour).abs() * 60 + terms.hatches / 2) / terms.hatches
  ((hatch_minutes / hour).abs(), seconds / 60, seconds % 60)
}

fn money(amount: Money, terms: Terms) -> Text {
  "{plain(terms.currency)} {amount.text().with_commas()}"
}

fn plain(text: Str) -> Text { printf.replace_control_chars(text) }
