# Notes

## Rules that must always hold
1. Every minute that the ship is in port is on the statement exactly once.
2. A hatch that is idle for two reasons is let off once, and stays let off until both have ended.
3. Nobody pays demurrage while they have allowance left.
4. In a minute that begins with no allowance, only what `exceptions_on_demurrage` lists stops the
   clock, and a shift that it lists always does.
5. Unused time passes between ports only if the terms permit it, and no time is made up on the way.
6. Overtime makes a hatch count once at most, only while that hatch is worked, and never through
   any excepted stoppage but a day off.
7. A shift is a stoppage of every hatch, even one that's on overtime, and uses none of the allowance.
8. Every interval on which the two counters disagree is listed, and their costs explain the whole
   difference between the bills.
9. Nothing that the old counter says changes the new statement.
10. No working week, overtime or shifting, in the log or in the terms, changes the old statement.
11. In a log that's accepted, every row is read as an event, at a time given by the port's clock or
    by UTC.

## Other rules
- A logged holiday shuts the office even if it names only some hatches.
- A ship that arrives on demurrage gets a notice period only if `exceptions_on_demurrage` lists
  `notice`. That also holds at a port that is allowed no time. So one minute left in a shared
  allowance earns the whole notice period, and none earns nothing.
- An excepted stoppage stops the clock even if work went on, apart from what `unless_used` changes.
- A Sunday or a calendar holiday runs from local midnight to midnight, unless the port's working week
  says otherwise.
- A call is refused if `holiday_hours` would stretch a date that the calendar doesn't cover into the
  cargo's time, as on the evening of 31 December 2099.
- In a remark, the logged stoppages and shifts are in the order that they ended, and so are the
  spells of overtime.
- The minute in which the allowance runs out isn't split. It keeps the allowance's exceptions, and
  what it counts beyond the allowance is demurrage.
- Time saved isn't paid back (despatch).
- Time that's been charged for at one port isn't also taken from the next port's allowance.
- Real minutes are counted when the clocks change. A time that they skipped is refused, and so is one
  that they showed twice, unless it has its offset, as in `2026-10-25 03:30+02:00`.
- Events at the same minute happen in the log's order.
- The log has to cover every port in the terms, and each stoppage has to end by the time of sailing.
