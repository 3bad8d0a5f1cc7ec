// The timed statement of one port call, in the form that both counters give.
//
// Time is counted in hatch-minutes, so that a partly idle ship needs no fractions. One minute on a
// ship with five hatches is five hatch-minutes, or three if two of the hatches are excepted.

// Minutes since 1970 began in UTC. The range goes past the year 9999.
pub type Minute = Int where 0 <= it <= 1 << 32

// This is far more than any ship has. The limit keeps the arithmetic within an Int.
pub const max_hatches = 100

// Hatch-minutes in one minute. It's only negative when the old counter winds its clock back.
pub type Pace = Int where -max_hatches <= it <= max_hatches

// The minutes from `from` up to `to`, which all count alike.
pub data Line {
  from: Minute,
  to: Minute,
  allowance: Pace,  // what each minute takes from the allowance
  demurrage: Pace,  // what each minute adds to the time that's charged for
  left: Int,        // the allowance that's left at `from`
  remark: Text,
} where from < to

pub fn Line.minutes(self) -> Int { @to - @from }

pub fn Line.left_after(self) -> Int { @left - @allowance * @minutes() }

// The allowance that's left when this minute begins.
pub spec fn Line.left_at(self, minute: Int) -> Int { @left - @allowance * (minute - @from) }

pub spec fn Line.covers(self, minute: Int) -> Bool { @from <= minute < @to }

pub type Timesheet {
  pub readonly from: Minute,
  pub readonly to: Minute,
  pub readonly lines: List<Line>,
  pub readonly allowance_used: Int = 0,
  pub readonly demurrage: Int = 0,
}
  claim @from <= @to
  // **Exactly once.** Each minute is on one line, and no line has a minute from outside.
  claim every minute: Int {
    @lines.count(line => line.covers(minute)) == if @from <= minute < @to { 1 } else { 0 }
  }
  // The lines are in order of time.
  claim if @lines.is_empty() {
    @from == @to
  } else {
    @lines[0].from == @from and @lines[@lines.size - 1].to == @to
  }
  claim every at in 1..@lines.size { @lines[at - 1].to == @lines[at].from }
  claim every later in 0..@lines.size {
    @from <= @lines[later].from
      and @lines[later].to <= @to
      and every earlier in 0..later { @lines[earlier].to <= @lines[later].from }
  }
  claim @allowance_used == @lines.sum(line => line.allowance * (line.to - line.from))
  claim @demurrage == @lines.sum(line => line.demurrage * (line.to - line.from))

pub fn Timesheet.new(from: Minute) -> Timesheet { Timesheet { from, to: from, lines: [] } }

pub fn Timesheet.add(edit self, take line: Line) {
  require line.from == @to

  @to = line.to
  @allowance_used += line.allowance * line.minutes()
  @demurrage += line.demurrage * line.minutes()
  @lines.push(line)
}

test "the totals weigh each line by its length" {
  var sheet = Timesheet.new(10)
  sheet.add(Line { from: 10, to: 14, allowance: 3, demurrage: 0, left: 13, remark: "" })
  sheet.add(Line { from: 14, to: 15, allowance: 1, demurrage: 2, left: 1, remark: "" })
  sheet.add(Line { from: 15, to: 17, allowance: 0, demurrage: 5, left: 0, remark: "" })
  expect sheet.to == 17 and sheet.allowance_used == 13 and sheet.demurrage == 12
}
