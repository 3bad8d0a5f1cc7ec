# The Ship's Waiting Clock

A shipowner's contract allows so much time for loading, and charges for the rest. The office's older
Python counter, legacy/port_time.py, goes wrong when two reasons to stop the clock overlap. It
remembers only one at a time, and it deducts one that falls on a day off twice. This command keeps that
program's holiday calendar, and counts a voyage both the old way and a new way. It prints a timed
statement from each counter, and prices every interval on which they disagree.

## The words that it uses
- A **call** is one stay in port, from arriving to sailing. A voyage has one or more.
- The **allowance** is the time that the contract gives for working the cargo at a port, at no charge.
- **Demurrage** is the charge for time that counts after the allowance has run out. The ship is then
  *on demurrage*.
- **Notice** is the ship's word that she's ready, which she *tenders* after arriving. The port then has
  a *notice period* to get ready for her. She's *under notice* from her arrival until that period is
  over, and uses no allowance in that time. The period runs through rain, shifts and days off.
- A **hatch** is the opening to one of the ship's holds. Each is worked by itself, so with two of five
  hatches idle, three fifths of the time counts.
- A **stoppage** is anything that may stop the clock, such as rain, a breakdown or a holiday. It only
  does so if it's *excepted*, which means that the contract lets that time off.
- A **day off** is a holiday, a Sunday, or the weekend at a port that has one.
- A **shift** is a move of the ship, from the anchorage to a berth or between berths.

## Running it
Building needs Stet, Python 3.11 or later and a C compiler. Keep the whole of out/ together. The
command takes two files, which are the contract's terms and the log of what happened in port.

    stet release -o out/waiting-clock
    out/waiting-clock sample/terms.json sample/events.csv

That prints [sample/report.txt](sample/report.txt), which ends:

    Old counter's bill     USD 25,050.00
    Cost of disagreements   USD 3,750.00
    New counter's bill     USD 28,800.00

The exit code is 0 whether or not the counters agree. It's 1 if the terms or the log are refused, 2
for a wrong argument or a file that can't be read, 3 if output was lost, and 4 if the old counter fails.
With 1, 2 or 4, no statement is printed.

## Reading the report
The report has the old counter's statement, then the new counter's, and then their disagreements. A
statement has a table for each call. These lines are from the sample's new statement for Volos.

    From              To                Allowance      Left  Demurrage  Remarks
    Wed 08 Apr 13:00  Thu 09 Apr 07:00   18:00:00  30:00:00          -  time counts
    Thu 09 Apr 07:00  Thu 09 Apr 10:00    1:48:00  28:12:00          -  breakdown at hatches 2 3: 3/5 counts

- **From** and **To** are times on the port's clock.
- **Allowance** is how much of the allowance the line uses, and **Left** is how much remains at its end.
- **Demurrage** is how much of the line's time is charged for. The Total row gives its price.
- **Remarks** says what was going on. It lists notice, the calendar's holidays by date, Sunday or the
  weekend, the logged stoppages and then overtime, as in `weekend + overtime at hatches 1 2: 2/5 counts`.

Lengths are hours, minutes and seconds of the whole ship's time, and a dash means none. So the three
hours above, with three of five hatches working, use 1:48:00. Nothing counts once the cargo is
completed. Because the old counter can deduct time twice, its lines and even its bill can be negative.

Each disagreement is an interval that the counters count differently. Its figures are the new
counter's less the old one's, and its last column has both remarks.
- **Demurrage** is the difference in time that's charged for, and **Cost** is the price of that. The
  costs are what changes the bill.
- **Allowance** is the difference in allowance that's used, and **Worth** is what that would come to at
  the demurrage rate. Worth isn't added to the bill. Miscounted allowance costs nothing until the
  allowance runs out, and then it shows as the cost of a later interval.

In the sample, the two disagreements at Volos cost nothing, but together they're worth USD 4,500. They
make the allowance run out six hours sooner at Ravenna, and that interval costs the USD 4,500.

Each port's demurrage and each cost is rounded to the cent by itself, with halves away from zero. Any
cents that this leaves over are shown as Rounding, above the new counter's bill.

## The terms
The terms are JSON, as in [sample/terms.json](sample/terms.json). Every field is required, apart from
a port's [working week](#the-working-week).

| Field | Meaning |
|-|-|
| `vessel`, `currency` | These are printed on the report. |
| `hatches` | This is how many hatches the ship has. |
| `demurrage_per_day` | This is the rate of demurrage. Part of a day costs its share. |
| `exceptions` | This lists which of `holiday`, `sunday`, `rain`, `breakdown` and `strike` stop the clock. `notice` and `shifting` always do, so listing them changes nothing. |
| `exceptions_on_demurrage` | This lists which of those still do after the allowance runs out. `notice` and `shifting` needn't be in `exceptions` too. |
| `work_ends_notice` | If this is true, starting work cuts the notice period short. |
| `sharing` | With `separate`, each port has only its own allowance. With `carry_forward`, unused time goes to the next port. With `reversible`, the ports share one pool. |
| `ports` | These are in order of calling. Each has a `name`, a `country`, a `time_zone`, an `allowance` and a `notice_period`. The last two are hours and minutes, as in `48:00`. |

A port's country chooses its holidays. The terms are refused unless Europe/Athens goes with `GR`,
Europe/Rome with `IT`, Europe/Berlin with `DE`, and Asia/Nicosia and Europe/Nicosia with `CY`.

### The working week
Each port may have any of these four fields. [test/cases](test/cases) has examples, with their reports.

| Field | Meaning |
|-|-|
| `"weekend": "Fri 17:00 to Mon 08:00"` | The weekend runs every week, from the first time until the second next comes round. Days are `Mon` to `Sun`. At this port `sunday` in either list of exceptions means the weekend, and a Sunday outside it is a working day. |
| `"holiday_hours": "17:00 to 08:00"` | Each calendar holiday runs from the first time on the day before to the second on the day after, even if its own date is outside the call. A logged holiday lasts as logged. |
| `"office_hours": "08:00 to 17:00"` | Notice takes effect in the first minute from its tender that's within these hours, and outside the weekend (or Sunday) and every holiday, logged ones too, excepted or not. Until then the ship is under notice, `awaiting office hours`. Whatever cuts the notice period short also ends that wait. |
| `"unless_used": true` | No weekend, Sunday or holiday stops the clock of a hatch that's on overtime, before or on demurrage. Excepted rain, breakdown, strike, shifting and notice still do, and overtime doesn't open the office. Without this, overtime is checked and then ignored. |

Times have every digit, from `00:00` to `24:00`. A span includes its start and not its end, and each
end falls when the port's clock first reaches or passes that time. A value in any other form is
refused, and so are a weekend whose ends are the same moment of the week, and office hours that don't
open before they close.

## The log
The log is CSV in order of time, as in [sample/events.csv](sample/events.csv). Its columns are `port`,
`time`, `event` and `hatches`, in any order. Any other is refused, even a nameless one, so keep remarks
elsewhere. Each call has the events `arrived`, `notice tendered`, `work started`, `cargo completed` and
`sailed`.

**Times** are local to the port, and have every digit, as in `2026-04-08 06:00`. A time may end with an
offset. That has to be the one that the port's clocks had at that moment, or UTC's, as in `Z` or
`+00:00`. Any other is refused, and so is `-00:00`, so a range such as `10:00-10:30` isn't taken for a
time.

**A stoppage** is logged as `rain`, `breakdown`, `strike` or a local `holiday`, followed by `began` or
`ended`. Both of its events name the same hatches, as in `2 3`, or none for the whole ship.

**Overtime** is logged in the same way, with `overtime began` and `overtime ended`, and is refused if it
begins before `work started`. It only changes the count at a port with `unless_used`.

**A shift** is logged with `shifting began` and `shifting ended`. They're paired as a stoppage's events
are, and may come any number of times between arrival and sailing. The whole ship moves, so a row that
names hatches is refused.
- A shift stops the allowance for every hatch, even one on overtime, with nothing in the terms. Its
  remark is `shifting`, among the logged stoppages, as in `rain + shifting`.
- On demurrage it does the same if `exceptions_on_demurrage` lists `shifting`. **Otherwise a shift on
  demurrage is charged,** and shows as `shifting (not excepted)`.
- A shift doesn't shut the office. After the cargo is completed, a shift is checked and shows nowhere.

The old counter isn't told of the working week, overtime or shifting, in the log or in the terms. So
what they change shows among the disagreements.

## Limits
**These can give a wrong bill without a warning.**
- The calendar has only national holidays, with one list for all years. Log any other as a local
  `holiday`. Italy's 4 October isn't in it, and has to be logged.
- A holiday that's been moved can't be taken out of the calendar. Its new date can be logged, but its
  usual date is still a holiday.
- Any zone but the five that are named above is taken at its word, even one such as Europe/Vatican or
  Asia/Famagusta. So a wrong zone or country there isn't noticed.
- A rate of `18.000` is read as 18.00, and not as eighteen thousand. The report's first line shows the
  rate that was read.
- At a port that's behind UTC, a range that ends with the port's own offset, such as `02:00-03:00` at
  UTC-3, can't be told from a time, and is read as one.
- The old counter's bill can depend on the order of two rows in one minute. If one stoppage begins as
  another ends, and the `began` row comes first, it forgets the one that began. The new bill is the same
  either way.

**Input beyond these is refused.**
- The calendar covers CY, DE, GR and IT, from 2000 to 2099.
- A ship has 1 to 100 hatches, and the rate is at most a billion a day.
- A weekend is shorter than 96 hours, as written, since a longer one is most likely backwards.

**Very large input is slow.**
- A call's counting time grows with the square of its events. One with 40,000 takes several seconds,
  and one with 80,000 half a minute.
- Each line names every stoppage that's going on, so the report grows with the square of the number
  that overlap.
- Neither the calendar nor the old counter has a time limit.

## What's proved
Stet's compiler proves the claims that are written beside the code, when you run `stet prove`.
The proofs cover every input, but don't show that the command finishes, or that it never panics.

Each group of rules below is proved of one step of the work. **The printed report is only tested,** so
no proof shows that every line, figure and remark reaches the page in its right place. Handing each
step's results to the next is only tested too, apart from what's listed under "The command".

**The log.** Given the events of a log that's accepted:
- There's one call for each port in the terms, in their order, with the times that were logged.
- In each minute, a hatch has as many stoppages of a kind as have begun and not ended. The same
  goes for its shifts and its spells of overtime.
- A shift holds the whole ship.

It's only tested that each row becomes the right event, that none is dropped, and that the right logs
are accepted.

**Notice and days off.** Given those calls:
- Notice holds the whole ship from arrival until a full period after it takes effect. It ends sooner
  only when the cargo is completed, or when work starts under `work_ends_notice`.
- Notice takes effect when it's tendered. With `office_hours`, it waits for the first minute in which the
  office is open. Every day off shuts the office, even one that's logged or isn't excepted.
- Under notice no allowance is used, even on overtime. Nothing is charged either, unless the
  allowance is gone and `exceptions_on_demurrage` lacks `notice`.
- The calendar is asked about the port's own country, for each date from arrival until the cargo is
  completed, and any other date that `holiday_hours` would stretch into that time.
- The calendar's days off follow the port's own clock, and any `holiday_hours` stretch its holidays.
- Apart from notice, a hatch has a stoppage just when the log, the calendar or the weekend gives it
  one. A port with a weekend has no Sundays.
- The log's overtime is counted at a port with `unless_used`, and none is at any other.

The calendar's answers are only tested. So is working out local times, which includes when each day,
weekend and office day begins and ends.

**The new counter.** Given each call's times, stoppages and overtime:
- Every minute from arrival to sailing is on exactly one line of the statement.
- Until the cargo is completed, a hatch counts in a minute exactly when no excepted stoppage holds
  it, however many overlap. A day off doesn't hold a hatch that's on overtime. After the cargo,
  nothing counts.
- Overtime makes a hatch count once at most, and only while that hatch is on it. It never does so
  through excepted rain, breakdown, strike, shifting or notice.
- Whatever the terms, a minute of shifting uses no allowance, and isn't charged while any is left.
  With none left, it's free if `exceptions_on_demurrage` lists `shifting`. If not, the same hatches are
  charged for as would be without the shift.
- No demurrage is charged while allowance is left, and the allowance is never overdrawn.
- In a minute that begins with no allowance, only `exceptions_on_demurrage` can stop the clock.
- Each port starts with exactly the allowance that `sharing` gives it, and the voyage never uses
  more than the contract grants.

**Disagreements and money.** Given the two counters' statements:
- The disagreements are exactly the intervals that they count differently. At each port they add up
  to the whole difference, in both allowance and demurrage.
- An amount of time is priced at its share of the daily rate, to the nearest cent, with halves away
  from zero. A bill is the sum of its ports' prices.
- The old bill, the disagreements' costs and the rounding add up to the new bill. The rounding is at
  most half a cent for each cost or port's total that wasn't a whole number of cents.
- A length of time becomes hours, minutes and seconds to the nearest second, with any number of hatches.

**The command.**
- The new counter is given the terms' own exceptions and sharing. Notice and shifting are excepted
  too, while allowance is left.
- The new counter finishes before the old one is asked anything. The code that writes the report is
  handed both counts unchanged, and the right way round.
- The old counter is never sent an overtime or a shifting event, or `shifting` as an exception. That it's
  sent all the others, and that the working week doesn't change its statement, are only tested.
- The old counter's statement for a port passes its check just when it has each minute from arrival to
  sailing exactly once, in order.
- If the old counter reports a failure, no statement is printed and the exit code is 4. That the same
  happens if it crashes, or if its statement fails that check, is only tested.

## What's checked on every run
Nothing is proved of the Python. Its statement is refused unless it has each minute in port exactly
once, and so is a value that doesn't fit its type. A crash of the calendar ends the command with a
panic (exit code 101).

## What's only tested
Besides what's named above, reading the terms, the old counter's arithmetic and the other exit codes
are only tested. `stet test --scripts` runs the tests.

- **Every printed time, figure and remark** is compared with a model that goes a minute at a time
  (src/model.tests, which src/generated.tests runs). Its voyages have up to three calls of up to 130
  hours' work in the four countries, 1 to 100 hatches, odd minutes and cents, ties, local holidays,
  working weeks, overtime, shifts that are let off or charged, and both changes of the clocks. The order
  of the names in a remark is checked by examples.
- **Slips in the input** are tried by kind: each quarter hour of offset in drawn zones, ranges of times,
  ditto marks in each pair of the sample's rows, every zone with each country, and weekends of any length.
- **The calendar** is compared with each country's full list for 2026, and with Easter in every
  year. Those lists catch a change, but haven't been checked against an official source.
- **The two counters** agree when no stoppages overlap, the ship doesn't shift and no port has a working
  week. A stoppage on a day off counts as an overlap. So does one that begins in the minute that another
  ends, if the `began` row comes first.
