const rules = Rules {
  hatches: 4,
  exceptions: [:holiday, :rain, :breakdown],
  exceptions_on_demurrage: [:breakdown],
}

fn stop(cause: Cause, from: Minute, to: Minute, hatches: List<Int> = []) -> Spell {
  Spell { kind: :stoppage(cause), from, to, hatches, label: cause.name }
}

// The tests give `count` its allowance, so the port's own plays no part.
fn call_until(completed: Minute, sailed: Minute, spells: List<Spell>) -> Call {
  Call { arrived: 0, completed, sailed, allowed: 0, spells }
}

// Counts a call that works from minute 0 to 100. Each line is (from, to, allowance, demurrage).
fn counted(stoppages: List<Spell>, allowance: Int) -> List<(Int, Int, Int, Int)> {
  sheet = count(call_until(100, 100, stoppages), rules, allowance)
  sheet.lines.map(line => (Int(line.from), Int(line.to), Int(line.allowance), Int(line.demurrage)))
}

test "rain on a holiday is let off once" {
  expect counted([stop(:holiday, 10, 50), stop(:rain, 20, 30)], 1000)
    == [(0, 10, 4, 0), (10, 20, 0, 0), (20, 30, 0, 0), (30, 50, 0, 0), (50, 100, 4, 0)]
}

test "a hatch that two stoppages hold is idle once, until both have ended" {
  expect counted([stop(:breakdown, 20, 60, [2, 3]), stop(:rain, 0, 40, [1, 2])], 1000)
    == [(0, 20, 2, 0), (20, 40, 1, 0), (40, 60, 2, 0), (60, 100, 4, 0)]
}

test "on demurrage, a breakdown stops the clock and rain doesn't" {
  expect counted([stop(:rain, 20, 60), stop(:breakdown, 50, 60, [1])], 40)
    == [(0, 10, 4, 0), (10, 20, 0, 4), (20, 50, 0, 4), (50, 60, 0, 3), (60, 100, 0, 4)]
}

test "rain that begins just as the allowance runs out doesn't stop the clock" {
  expect counted([stop(:rain, 10, 100)], 40) == [(0, 10, 4, 0), (10, 100, 0, 4)]
}

test "the minute in which the allowance runs out is shared" {
  expect counted([stop(:rain, 0, 100, [1])], 31) == [(0, 10, 3, 0), (10, 11, 1, 2), (11, 100, 0, 4)]
}

test "a remark names each stoppage, and nothing counts after the cargo is completed" {
  stoppages = [stop(:rain, 5, 30, [1]), stop(:strike, 5, 30)]
  sheet = count(call_until(10, 40, stoppages), rules, 0)
  expect sheet.demurrage == 40 and sheet.lines[2].remark == "cargo completed"

  in_time = count(call_until(10, 10, stoppages), rules, 99)
  expect in_time.lines.map(line => line.remark)
    == ["time counts", "rain + strike (not excepted): 3/4 counts"]
}

// Few minutes and few hatches, so that generated stoppages often overlap and tie.
type Early = Int where 0 <= it <= 24
type Hatch = Int where 1 <= it <= 3
type Allowance = Int where 0 <= it <= 60
data Drawn { cause: Cause, from: Early, to: Early, hatches: List<Hatch> }

fn drawn_call(drawn: [Drawn]) -> Call {
  stoppages = drawn.map(it => stop(it.cause, it.from, it.to, it.hatches.map(hatch => Int(hatch))))
  Call { arrived: 2, completed: 20, sailed: 23, allowed: 0, spells: stoppages }
}

test "matches a count that goes a minute and a hatch at a time" (
  drawn: List<Drawn>,
  exceptions: List<Cause>,
  still: List<Cause>,
  allowance: Allowance,
) {
  terms = Rules { hatches: 3, exceptions, exceptions_on_demurrage: still }
  sheet = count(drawn_call(drawn), terms, allowance)

  var left = Int(allowance)
  for minute in 2..23 {
    var idle = Set<Int>(), used = 0, charged = 0
    for stoppage in drawn {
      applies = if left == 0 { still.has(stoppage.cause) } else { exceptions.has(stoppage.cause) }
      if not applies or minute < stoppage.from or minute >= stoppage.to { continue }
      if stoppage.hatches.is_empty() { idle.extend([1, 2, 3]) }
      for hatch in stoppage.hatches { _ = idle.add(hatch) }
    }

    for hatch in 1..=3 {
      if minute >= 20 or idle.has(hatch) { continue }
      if left == 0 {
        charged += 1
      } else {
        left -= 1
        used += 1
      }
    }

    [line] = sheet.lines.filter(each => each.from <= minute < each.to) else panic("not just one")
    expect line.allowance == used and line.demurrage == charged
  }
}

test "one more stoppage never raises the bill, and a repeated one changes nothing" (
  drawn: List<Drawn>,
  extra: Drawn,
  allowance: Allowance,
) {
  terms = Rules { ..rules, hatches: 3 }
  with_extra = count(drawn_call(drawn + [extra]), terms, allowance).demurrage
  expect with_extra <= count(drawn_call(drawn), terms, allowance).demurrage
  expect with_extra == count(drawn_call([extra] + drawn + [extra]), terms, allowance).demurrage
}

fn overtime(from: Minute, to: Minute, hatches: List<Int> = []) -> Spell {
  Spell { kind: :overtime, from, to, hatches, label: "overtime" }
}

// Counts a call that works from minute 0 to 100, with every exception applying throughout.
fn worked(stoppages: List<Spell>, spells: List<Spell>, allowance: Int) -> List<Text> {
  always = Rules { hatches: 4, exceptions: Cause.all, exceptions_on_demurrage: Cause.all }
  call = call_until(100, 120, stoppages + spells)
  count(call, always, allowance).lines
    .map(line => "{line.from}: {line.allowance + line.demurrage}, {line.remark}")
}

test "a hatch on overtime counts once through a day off, until the cargo is completed" {
  cause = each(Cause.holiday, Cause.sunday)
  spells = [overtime(10, 30, [1, 2]), overtime(20, 110, [2, 3])]
  expect worked([stop(cause, 0, 90)], spells, each(0, 1000)) == [
    "0: 0, {cause.name}",
    "10: 2, {cause.name} + overtime: 2/4 counts",
    "20: 3, {cause.name} + overtime + overtime: 3/4 counts",
    "30: 2, {cause.name} + overtime: 2/4 counts",
    "90: 4, overtime",
    "100: 0, cargo completed",
  ]
}

test "overtime doesn't count through any other excepted stoppage" {
  cause = each(Cause.rain, Cause.breakdown, Cause.strike, Cause.notice, Cause.shifting)
  stoppages = [stop(:sunday, 0, 100), stop(cause, 0, 100, [1])]
  expect worked(stoppages, [overtime(0, 100)], each(0, 1000))[0]
    == "0: 3, sunday + {cause.name} + overtime: 3/4 counts"
}
