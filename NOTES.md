# Notes

## Open questions
The spec leaves these open. Each is decided as below until the owner says otherwise.

- **Does a ship that arrives on demurrage get a notice period?** Only if the terms list `notice`
  among the exceptions that still apply. Otherwise she is on demurrage from the minute she arrives.
  That follows the spec's rule to the letter, and also holds at a port that is allowed no time.
- **What does a disagreement cost?** Its cost is what it changes on the bill during that interval,
  so the costs add up to the difference between the bills. An hour of allowance that is miscounted
  costs nothing until the allowance runs out, so its worth at the demurrage rate is shown beside it.
- **Which way does unused time pass?** The terms choose: not at all, forward only, or both ways.
- **Is time saved paid back (despatch)?** The spec speaks only of charging extra, so it isn't.

## Rules that must always hold
1. Every minute that my ship is in port is on the statement exactly once.
2. A hatch that is idle for two reasons is let off once, and stays let off until both have ended.
3. Nobody pays demurrage while they have allowance left.
4. Once the allowance has run out, only an exception that the contract says still applies stops the
   clock.
5. Unused time passes between ports only if the terms permit it, and no time is made up on the way.
6. Every interval on which the two counters disagree is listed, and their costs explain the whole
   difference between the bills.
7. Nothing that the old counter says changes the new statement.
