# Notes

## Open questions
None.

## Rules that must always hold
1. Every minute that my ship is in port is on the statement exactly once.
2. A hatch that is idle for two reasons is let off once, and stays let off until both have ended.
   That holds when one of them is a shift.
3. Nobody pays demurrage while they have allowance left.
4. In a minute that begins with no allowance, only an exception that the contract says still applies
   stops the clock.
5. Unused time passes between ports only if the terms permit it, and no time is made up on the way.
6. Every interval on which the two counters disagree is listed, and their costs explain the whole
   difference between the bills.
7. Nothing that the old counter says changes the new statement.
8. Overtime makes a hatch count once at most, only while that hatch is worked, and never through
   excepted rain, breakdown, strike, shifting or notice.
9. The old counter's statement is what it would be without the ports' working weeks, the log's
   overtime and shifting, and `shifting` in either list of exceptions.
10. A shift uses none of the allowance, at any hatch, even one that's on overtime.
11. In a log that's accepted, every row is read as an event, at a time given by the port's clock or
    by UTC.
12. Once the allowance has run out, a shift stops the clock exactly when `exceptions_on_demurrage`
    lists it.

## Other rules
- The allowance doesn't run from arrival until the notice period is over. That period starts when
  notice takes effect, and runs through rain, shifts and days off.
- Notice takes effect when it's tendered. At a port with `office_hours`, it waits for the first minute
  within them that's outside the weekend (or Sunday) and every holiday, excepted or not. A logged
  holiday shuts the office even if it names only some hatches, overtime doesn't open it, and a shift
  doesn't shut it. Whatever cuts the notice period short also ends this wait, even if the office never
  opens.
- A ship that arrives on demurrage gets a notice period only if `exceptions_on_demurrage` lists
  `notice`. That also holds at a port that is allowed no time. So one minute left in a shared
  allowance earns the whole notice period, and none earns nothing.
- The clock stops for good when the cargo is completed, even on demurrage.
- An excepted stoppage stops the clock even if work went on. But at a port with `unless_used`, no
  weekend, Sunday or holiday stops a hatch that's on overtime. Other ports check overtime and ignore it.
- Overtime is paired as stoppages are, and can't begin before `work started`.
- Shifting is paired and checked as stoppages are, at any time from arrival to sailing, and can't name
  hatches. It's excepted while allowance is left.
- A day off runs from local midnight to midnight, unless the port's `weekend` takes Sunday's place, or
  its `holiday_hours` stretch each calendar holiday into the days before and after.
- Each country has one list of holidays for all years. It doesn't follow changes in the law, so
  Italy's 4 October has to be logged, and a holiday that's moved by decree stays on its usual date.
- A call is refused if `holiday_hours` would stretch a date that the calendar doesn't cover into the
  cargo's time, as on the evening of 31 December 2099.
- A span of the working week includes its start and not its end. Each end falls when the port's clock
  first reaches or passes that time.
- Remarks list notice, the calendar's holidays by date, Sunday or the weekend, the logged stoppages,
  and then overtime. Stoppages, with shifts among them, and spells of overtime are each in the order
  that they ended.
- The minute in which the allowance runs out isn't split. It keeps the allowance's exceptions, and
  what it counts beyond the allowance is demurrage.
- The terms choose which way unused time passes: not at all, forward only, or both ways. Time saved
  isn't paid back (despatch).
- Time that's been charged for at one port isn't also taken from the next port's allowance.
- Real minutes are counted when the clocks change. A time that they skipped is refused, and so is one
  that they showed twice, unless it has its offset, as in `2026-10-25 03:30+02:00`.
- Events at the same minute happen in the log's order.
- The log has to cover every port in the terms, and each stoppage has to end by the time of sailing.
- A disagreement's cost is what it changes on the bill during that interval. Miscounted allowance
  costs nothing until the allowance runs out, so its worth at the demurrage rate is shown beside it.
- Each port's demurrage and each disagreement's cost is rounded to the cent by itself, with halves
  away from zero. Any cents that this leaves over are shown as rounding.
- The old counter keeps its two faults: it remembers one stoppage at a time, and it deducts a
  stoppage on a day off twice. So its lines, and even its bill, can be negative.
- If the input is refused or the old counter fails, no statement is printed.
