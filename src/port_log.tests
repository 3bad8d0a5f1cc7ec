import ./helpers { sample_events, sample_terms }
import ./spells { Cause }

fn read_edited(was: Str, now: Str) -> List<LoggedCall> {
  read(sample_events.replace(was, now), terms.read(sample_terms))
}

fn refusal(was: Str, now: Str) -> Text {
  _ = read_edited(was, now) catch BadLog(e) { return "{e.line}: {e.reason}" }
  "accepted"
}

test "each end is paired with its own beginning, however its hatches are written" {
  [volos, ravenna] = read_edited("ended,2 3", "ended, 3 2 3") else panic("there are two ports")
  expect volos.spells.map(it => "{it.label} {it.to - it.from}")
    == ["rain 120", "breakdown at hatches 2 3 600", "rain 480"]
  expect ravenna.spells.map(it => "{it.label} {it.to - it.from}")
    == ["rain 240", "breakdown at hatch 4 420"]

  // Italy is an hour behind Greece.
  expect ravenna.time_of(:arrived) - volos.time_of(:sailed) == 87 * 60
}

test "two stoppages that are alike each need their own end" {
  alike = sample_events.replace("breakdown", "rain").replace(",2 3", ",")
  stoppages = read(alike, terms.read(sample_terms))[0].spells
  expect stoppages.map(it => it.to - it.from) == [120, 600, 480]
}

test "rain, a breakdown, a strike and a local holiday can each be logged" {
  (word, cause) = each(
    ("rain", Cause.rain),
    ("breakdown", Cause.breakdown),
    ("strike", Cause.strike),
    ("holiday", Cause.holiday),
  )
  stoppage = read_edited("breakdown", word)[1].spells[1]
  expect stoppage.kind == :stoppage(cause) and stoppage.label == "{word} at hatch 4"
  expect stoppage.hatches == [4] and stoppage.to - stoppage.from == 420
}

test "a notice period can't be logged as a stoppage" {
  expect refusal("rain began", "notice began") == "6: 'notice began' isn't an event"
}

test "an event that can't be understood is refused" {
  expect refusal("08 13:00", "08 1pm") == "4: a time must look like 2026-04-09 14:30"
  expect refusal("rain began", "sunday began") == "6: 'sunday began' isn't an event"
  expect refusal("began,4", each("began,6", "began,0", "began,four"))
    == "17: hatches must be numbers from 1 to 5, with spaces between"
  expect refusal("sailed,", "sailed,1") == "12: only a stoppage can name hatches"
}

test "a time that has lost a digit is refused" {
  expect refusal("18 10:00", each("18 10:3", "18 1:00"))
    == "20: a time must look like 2026-04-09 14:30"
}

test "events out of order are refused" {
  expect refusal("08 13:00", "08 07:59") == "4: this is earlier than the event before it"
  expect refusal("15 05:00", "11 13:59") == "13: this is earlier than the event before it"
  expect refusal("arrived", "rain began") == "2: the ship hasn't arrived yet"
  expect refusal("work started", "arrived") == "4: this call already has 'arrived'"
  expect refusal("work started", "cargo completed") == "4: 'work started' has to come first"
  expect refusal("cargo completed", "sailed") == "11: 'cargo completed' has to come first"
}

test "the cargo can't be completed without notice" {
  expect refusal("Volos,2026-04-08 08:00,notice tendered,\n", "")
    == "10: 'notice tendered' has to come first"
}

test "events at the same minute happen in the log's order" {
  shower = "10:00,rain began,\nVolos,2026-04-09 12:00,rain ended"
  expect refusal(shower, "10:00,rain began,\nVolos,2026-04-09 10:00,rain ended") == "accepted"
  expect refusal(shower, "10:00,rain ended,\nVolos,2026-04-09 10:00,rain began")
    == "6: no rain has begun"
}

test "a stoppage isn't ended by the end of another kind" {
  expect refusal("12:00,rain ended", "12:00,strike ended") == "7: no strike has begun"
}

test "a stoppage without both of its ends is refused" {
  expect refusal("ended,2 3", "ended,2") == "8: no breakdown at hatch 2 has begun"
  expect refusal("12:00,rain ended", "12:00,strike began")
    == "12: the rain of Thu 09 Apr 10:00 hasn't ended"
}

test "the log has to have the terms' ports, in their order" {
  expect refusal("Ravenna", "Trieste") == "13: expected an event at Ravenna"
  expect refusal("12:30,sailed,\n", "12:30,sailed,\nVolos,2026-05-01 00:00,arrived,\n")
    == "22: the terms have no more ports"
  expect refusal("Ravenna,2026-04-18 12:30,sailed,\n", "")
    == "20: the log ends before the ship sails from Ravenna"
}

test "spaces around the cells are ignored" {
  expect read_edited(":00,", ":00 , ").map(logged => logged.events)
    == read(sample_events, terms.read(sample_terms)).map(logged => logged.events)
}

test "overtime is paired as stoppages are, and isn't one of them" {
  [volos, ravenna] = read_edited("breakdown", "overtime") else panic("there are two ports")
  overtime = (volos.spells + ravenna.spells).filter(it => it.kind == :overtime)
  expect overtime.map(it => "{it.label} {it.to - it.from}")
    == ["overtime at hatches 2 3 600", "overtime at hatch 4 420"]
  expect volos.spells.filter(it => it.kind is :stoppage(_)).map(it => it.label) == ["rain", "rain"]
}

test "overtime without both of its ends is refused" {
  expect refusal("breakdown ended,2 3", "overtime ended,2 3")
    == "8: no overtime at hatches 2 3 has begun"
  expect refusal("breakdown began,2 3", "overtime began,2 3")
    == "8: no breakdown at hatches 2 3 has begun"
  expect refusal("15:00,sailed", "14:00,overtime began,\nVolos,2026-04-11 15:00,sailed")
    == "13: the overtime of Sat 11 Apr 14:00 hasn't ended"
}

test "overtime that begins before work has started is refused, even in the same minute" {
  (line, row) = each(
    (2, "Volos,2026-04-08 06:00,arrived"),
    (4, "Volos,2026-04-08 13:00,work started"),
    (15, "Ravenna,2026-04-15 14:00,work started"),
  )
  expect refusal(row, "{row.cut_last(',').0},overtime began,\n{row}")
    == "{line}: 'work started' has to come before 'overtime began'"
}

// Returns the sample's row for this event at Volos, followed by more events in the same minute.
fn row_and(event: Str, more: [Str]) -> (Text, Text) {
  row = sample_events.lines().first_where(it => it.contains(event)) else panic("not in the sample")
  start = row.cut_text(event).0
  (row, row + more.map(it => "\n{start}{it}").join(""))
}

test "the ship may shift at any time in port, any number of times" {
  event = each("arrived", "notice tendered", "work started", "rain began", "cargo completed")
  (began, ended) = ("shifting began,", "shifting ended,")
  (was, now) = row_and(event, [began, ended, began, began, ended, ended])
  shifts = read_edited(was, now)[0].spells.filter(it => it.kind == :stoppage(:shifting))
  expect shifts.map(it => it.label) == ["shifting", "shifting", "shifting"]
}

fn refusal_after(event: Str, more: [Str]) -> Text {
  (was, now) = row_and(event, more)
  refusal(was, now)
}

test "shifting at sea, or without both of its ends, is refused, even after the cargo" {
  expect refusal("arrived", "shifting began") == "2: the ship hasn't arrived yet"
  expect refusal_after("rain began", ["shifting ended,"]) == "7: no shifting has begun"
  expect refusal_after("cargo completed", ["shifting ended,"]) == "12: no shifting has begun"
  expect refusal_after("cargo completed", ["shifting began,"])
    == "13: the shifting of Sat 11 Apr 11:00 hasn't ended"
}

test "neither end of a shift can name hatches, whether or not the ship has them" {
  hatches = each("2", "1 2 3 4 5", "6", "all")
  reason = "shifting can't name hatches, since the whole ship moves"
  expect refusal_after("arrived", ["shifting began,{hatches}", "shifting ended,"]) == "3: {reason}"
  expect refusal_after("arrived", ["shifting began,", "shifting ended,{hatches}"]) == "4: {reason}"
}

test "a header with any other column is refused as such, even if it repeats one of the four" {
  header = "port,time,event,hatches"
  other = each("{header},remarks", "{header},", ",{header}", "{header}, ,", "port,time,event,notes")
  expect refusal(header, "\n{other}")
    == "2: the log can't have any column but port, time, event and hatches"
  expect read_edited(header, header + each(",time", ", time")) fails csv.ParseError {
    line: 1,
    kind: :duplicate_column,
  }
}

type Remarks = List<u8> where it.size <= 2

// How a clerk lays the log out. The four columns and any for remarks are sorted by these keys.
data Layout { keys: [u8; 4], remarks: Remarks, are_remarks_named: Bool, is_spaced: Bool }

// Returns the sample's header and rows, each as its cells.
fn Layout.cells(self) -> List<List<Text>> {
  keys = copy @keys[..] + @remarks
  order = List.filled_by(keys.size, at => at).sorted_by(at => keys[at])
  var rows = List<List<Text>>()
  for number, line in sample_events.lines() {
    var cells = line.split(',').map(cell => "{cell}")
    for at in 0..@remarks.size {
      cells.push(if number == 0 and @are_remarks_named { "remark {at}" } else { "" })
    }

    rows.push(order.map(at => cells[at]))
  }

  rows
}

fn Layout.text(self, rows: [List<Text>]) -> Text {
  rows.map(cells => cells.join(if @is_spaced { " ,\t" } else { "," }) + "\n").join("")
}

// Returns none if the log is refused.
fn events_in(text: Str, contract: Terms) -> List<List<Event>>? {
  (read(text, contract) catch _ { return none }).map(logged => logged.events)
}

test "a log is accepted with its four columns in any order, and with no others" (layout: Layout) {
  contract = terms.read(sample_terms)
  expect events_in(layout.text(layout.cells()), contract)
    == if layout.remarks.is_empty() { events_in(sample_events, contract) } else { none }
}

test "wherever two ditto marks or a stray comma fall, no row or hatch is lost" (layout: Layout) {
  contract = terms.read(sample_terms)
  rows = layout.cells()

  // A comma between hatches takes the place of the one before the next cell.
  var slips: List<Text> = [layout.text(rows).replace("2 3,", "2,3")]
  for column in 0..rows[0].size {
    for last in 0..rows.size {
      for first in 0..last {
        var marked = copy rows
        marked[first][column] = `"`
        marked[last][column] = `"`
        slips.push(layout.text(marked))
      }
    }
  }

  whole = events_in(sample_events, contract)
  for slip in slips {
    if events_in(slip, contract) is some(events) { expect events == whole }
  }
}
