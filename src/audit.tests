// Checks a printed report as the other party would, a line at a time, against the model's minutes.
// The report may cut the time into lines as it likes, if each line is true of all its minutes.
import ./model { Counted, Voyage }

// Returns the paragraphs that follow this title, each as its rows of cells.
fn tables_after(printed: Str, title: Str) -> List<List<List<Text>>> {
  rest = printed.cut_text("\n{title}\n\n").1 else panic("the report lacks a section")
  rest.split_text("\n\n").map(paragraph => paragraph.lines().map(line => cells(line)))
}

fn cells(line: Str) -> List<Text> {
  line.split_text("  ")
    .filter(cell => not cell.is_blank())
    .map(cell => with_names_sorted(cell.trim()))
}

// A remark may name its stoppages in any order, since the log doesn't say which of two alike ended.
fn with_names_sorted(cell: Str) -> Text {
  if not cell.contains(" + ") { return cell }
  remark = cell.split_in(ascii_set("|,")).last() else cell
  names = remark.cut(':').0.trim()
  cell.replace(names, names.split_text(" + ").map(name => "{name}").sorted().join(" + "))
}

// Rounds halves away from zero.
fn nearest(numerator: Int, denominator: Int) -> Int {
  is_half_or_more = 2 * (numerator % denominator).abs() >= denominator
  numerator / denominator + if is_half_or_more { numerator.sign() } else { 0 }
}

fn sign(amount: Int) -> Str {
  if amount < 0 { "-" } else { "" }
}

fn duration(voyage: Voyage, hatch_minutes: Int) -> Text {
  if hatch_minutes == 0 { return "-" }
  whole = hatch_minutes.abs() / voyage.hatches
  seconds = nearest(hatch_minutes.abs() % voyage.hatches * 60, voyage.hatches)
  "{sign(hatch_minutes)}{whole / 60}:{(whole % 60).zero_pad(2)}:{seconds.zero_pad(2)}"
}

fn cents(voyage: Voyage, hatch_minutes: Int) -> Int {
  nearest(voyage.cents_a_day() * hatch_minutes, 1440 * voyage.hatches)
}

fn dollars(amount: Int) -> Text {
  "{sign(amount)}{(amount.abs() / 100).with_commas()}.{(amount.abs() % 100).zero_pad(2)}"
}

fn bill(voyage: Voyage, counted: [List<Counted>]) -> Int {
  counted.sum(minutes => cents(voyage, minutes.sum(it => it.demurrage)))
}

fn heading(voyage: Voyage, at: Int) -> Text {
  stay = voyage.stays[at]
  arrived = stay.harbour.date(voyage.arrival(at))
  "{stay.harbour.title}, arrived {arrived}, allowed {stay.allowed.show()} ({stay.harbour.time_zone} time)"
}

// Returns how long after arrival the port's clock showed this time, looking from `first` to `last`.
fn minute_of(voyage: Voyage, at: Int, shown: Str, first: Int, last: Int) -> Int {
  arrival = voyage.arrival(at)
  for after in first..=last {
    if voyage.stays[at].harbour.show(arrival + after) == shown { return after }
  }

  panic("a printed time is out of order, or outside the stay")
}

pub fn check_statement(printed: Str, title: Str, voyage: Voyage, counted: [List<Counted>]) {
  tables = tables_after(printed, title)
  for at, minutes in counted {
    rows = tables[at]
    expect rows[0] == [heading(voyage, at)]
    expect rows[1] == ["From", "To", "Allowance", "Left", "Demurrage", "Remarks"]

    var from = 0
    for row in rows[2..rows.size - 1] {
      to = minute_of(voyage, at, row[1], from + 1, minutes.size)
      used = minutes[from..to].sum(it => it.allowance)
      expect row == [
        voyage.stays[at].harbour.show(voyage.arrival(at) + from),
        row[1],
        duration(voyage, used),
        duration(voyage, minutes[from].left - used),
        duration(voyage, minutes[from..to].sum(it => it.demurrage)),
        minutes[from].remark,
      ]
      expect minutes[from..to].all(it => it.remark == row[5])
      from = to
    }

    expect from == minutes.size
    charged = minutes.sum(it => it.demurrage)
    expect rows[rows.size - 1] == [
      "Total",
      duration(voyage, minutes.sum(it => it.allowance)),
      duration(voyage, charged),
      "USD {dollars(cents(voyage, charged))}",
    ]
  }

  expect tables[counted.size] == [["Demurrage due: USD {dollars(bill(voyage, counted))}"]]
}

pub fn check_heading(printed: Str, voyage: Voyage) {
  noun = if voyage.hatches == 1 { "hatch" } else { "hatches" }
  expect printed.lines()[0]
    == "Test: {voyage.hatches} {noun}, demurrage USD {dollars(voyage.cents_a_day())} a day"
  expect printed.lines()[1] == match voyage.sharing {
    :separate => "Each port has only its own allowance."
    :carry_forward => "Time that a port leaves unused passes to the next."
    :reversible => "The ports' allowances are added together, and used in order."
  }
}

// One minute by the new counter, less the same minute by the old.
data Difference { allowance: Int, demurrage: Int, remarks: Text }

fn Difference.is_nil(self) -> Bool { @allowance == 0 and @demurrage == 0 }

fn difference(by_old: Counted, by_new: Counted) -> Difference {
  Difference {
    allowance: by_new.allowance - by_old.allowance,
    demurrage: by_new.demurrage - by_old.demurrage,
    remarks: [by_old, by_new]
      .map(it => "{if it.left == 0 { "on demurrage, " } else { "" }}{it.remark}")
      .join(" | "),
  }
}

pub fn check_disagreements(
  printed: Str,
  voyage: Voyage,
  by_old: [List<Counted>],
  by_new: [List<Counted>],
) {
  tables = tables_after(printed, "DISAGREEMENTS (new less old)")
  expect tables.size == voyage.stays.size + 2  // with the explanation and the bills

  var cost = 0
  for at in 0..voyage.stays.size {
    minutes = List.filled_by(by_new[at].size, now => difference(by_old[at][now], by_new[at][now]))
    cost += checked_cost(tables[at + 1], voyage, at, minutes)
  }

  (old_bill, new_bill) = (bill(voyage, by_old), bill(voyage, by_new))
  var bills: List<(Text, Int)> = [("Old counter's bill", old_bill), ("Cost of disagreements", cost)]
  if old_bill + cost != new_bill { bills.push(("Rounding", new_bill - old_bill - cost)) }
  bills.push(("New counter's bill", new_bill))
  expect tables[tables.size - 1].map(row => row.join(": "))
    == bills.map(((label, amount)) => "{label}: USD {dollars(amount)}")
}

// Checks one port's disagreements, and returns their cost in cents.
fn checked_cost(rows: [List<Text>], voyage: Voyage, at: Int, minutes: [Difference]) -> Int {
  expect rows[0] == [heading(voyage, at)]
  if minutes.all(it => it.is_nil()) {
    expect rows[1..] == [["The counters agree."]]
    return 0
  }

  expect rows[1]
    == ["From", "To", "Allowance", "Worth", "Demurrage", "Cost", "Old counter | new counter"]
  var cost = 0, done = 0
  for row in rows[2..] {
    from = minute_of(voyage, at, row[0], done, minutes.size)
    to = minute_of(voyage, at, row[1], from + 1, minutes.size)
    expect minutes[done..from].all(it => it.is_nil())
    expect not minutes[from].is_nil() and minutes[from..to].all(it => it == minutes[from])

    allowance = minutes[from..to].sum(it => it.allowance)
    demurrage = minutes[from..to].sum(it => it.demurrage)
    expect row[2..] == [
      duration(voyage, allowance),
      dollars(cents(voyage, allowance)),
      duration(voyage, demurrage),
      dollars(cents(voyage, demurrage)),
      minutes[from].remarks,
    ]
    cost += cents(voyage, demurrage)
    done = to
  }

  expect minutes[done..].all(it => it.is_nil())
  cost
}
