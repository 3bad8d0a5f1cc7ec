# Notes

## Open questions
The spec leaves these open. Each is decided as below until the owner says otherwise.

- **Does a ship that arrives on demurrage get a notice period?** Only if the terms list `notice`
  among the exceptions that still apply. Otherwise she is on demurrage from the minute she arrives.
  That follows the spec's rule to the letter, and also holds at a port that is allowed no time.
  So one minute left in a shared allowance earns the whole notice period, and none earns nothing.
- **What does a disagreement cost?** Its cost is what it changes on the bill during that interval,
  so the costs add up to the difference between the bills. An hour of allowance that is miscounted
  costs nothing until the allowance runs out, so its worth at the demurrage rate is shown beside it.
- **Which way does unused time pass?** The terms choose: not at all, forward only, or both ways.
- **Is time saved paid back (despatch)?** The spec speaks only of charging extra, so it isn't.
- **Should the calendar follow changes in the law?** The spec says to keep it, so each country has
  one list for all years. Italy is believed to have made 4 October a holiday again from 2026, and
  that isn't listed. It first falls on a weekday in 2027, and can be logged as a local `holiday`.
- **Should the minute in which the allowance runs out be split?** It isn't: the whole minute keeps the
  allowance's exceptions, and what it counts beyond the allowance is demurrage. So rain on some of
  the hatches can excuse them for part of a minute too long, which costs the owner under a minute's
  demurrage at a port. Splitting it would follow the spec's rule on demurrage to the second, but
  would classify that minute in two ways.
- **May a time have an offset that the port's clocks didn't have?** It may, and is taken at its word,
  so a log can be kept in UTC. But then a winter offset that's written in summer moves the event by
  an hour unnoticed. The alternative is to refuse it. Nor is a port's zone checked against its country.

## Rules that must always hold
1. Every minute that my ship is in port is on the statement exactly once.
2. A hatch that is idle for two reasons is let off once, and stays let off until both have ended.
3. Nobody pays demurrage while they have allowance left.
4. In a minute that begins with no allowance, only an exception that the contract says still applies
   stops the clock.
5. Unused time passes between ports only if the terms permit it, and no time is made up on the way.
6. Every interval on which the two counters disagree is listed, and their costs explain the whole
   difference between the bills.
7. Nothing that the old counter says changes the new statement.

## Other rules
- The allowance doesn't run from arrival until the notice period is over. That period starts when
  notice is tendered, and runs through rain and days off.
- The clock stops for good when the cargo is completed, even on demurrage.
- An excepted stoppage stops the clock even if work went on. A day off runs from local midnight to
  midnight, and a holiday that's moved by decree stays on its usual date.
- Time that's been charged for at one port isn't also taken from the next port's allowance.
- Real minutes are counted when the clocks change. A time that they skipped is refused, and so is one
  that they showed twice, unless it has its offset, as in `2026-10-25 03:30+02:00`.
- Events at the same minute happen in the log's order.
- The log has to cover every port in the terms, and each stoppage has to end by the time of sailing.
- Each port's demurrage and each disagreement's cost is rounded to the cent by itself, with halves
  away from zero. Any cents that this leaves over are shown as rounding.
- The old counter keeps its two faults: it remembers one stoppage at a time, and it deducts a
  stoppage on a day off twice. So its lines, and even its bill, can be negative.
- If the input is refused or the old counter fails, no statement is printed.
