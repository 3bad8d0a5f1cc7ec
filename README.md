# The Ship's Waiting Clock

A contract allows so much time for loading, and charges *demurrage* for the rest. The office's older
Python counter, legacy/port_time.py, goes wrong when stoppages overlap. This command keeps its
holiday calendar, counts the voyage both the old way and a new way, prints each timed statement, and
prices every interval on which they disagree.

## Running it
Building needs Python 3.11 or later and a C compiler. Keep the whole of out/ together.

    stet release -o out/waiting-clock
    out/waiting-clock sample/terms.json sample/events.csv

That prints [sample/report.txt](sample/report.txt), which ends:

    Old counter's bill     USD 25,050.00
    Cost of disagreements   USD 3,750.00
    New counter's bill     USD 28,800.00

The exit code is 0 whether or not the counters agree. It's 1 if the terms or the log are refused, 2
for a wrong argument or a file that can't be read, 3 if output was lost, and 4 if the old counter fails.

**The terms** are JSON, as in [sample/terms.json](sample/terms.json). Every field is required.

| Field | Meaning |
|-|-|
| `vessel`, `currency` | Printed on the report. |
| `hatches` | 1 to 100. With two of five hatches idle, three fifths of the time counts. |
| `demurrage_per_day` | The rate, up to a billion. Part of a day costs its share. |
| `exceptions` | Which of `holiday`, `sunday`, `rain`, `breakdown` and `strike` stop the clock. |
| `exceptions_on_demurrage` | Which of those, or `notice`, still do after the allowance runs out. |
| `work_ends_notice` | Whether starting work cuts the notice period short. |
| `sharing` | `separate`, `carry_forward` (unused time goes to the next port), or `reversible` (one pool). |
| `ports` | In order of calling: `name`, `country`, `time_zone`, `allowance` and `notice_period`. |

The calendar has the national holidays of CY, DE, GR and IT, from 2000 to 2099.

**The log** is CSV in order of time, as in [sample/events.csv](sample/events.csv). Times are local to
the port. Each call has `arrived`, `notice tendered`, `work started`, `cargo completed` and `sailed`.
A stoppage is `rain`, `breakdown`, `strike` or a local `holiday`, followed by `began` or `ended`. Both
of its events name the same hatches, or none for the whole ship.

## What's proved
Given each call's times and stoppages, the new counter follows these rules for every input:
- Every minute from arrival to sailing is on exactly one line of the statement.
- Until the cargo is completed, a hatch counts in a minute exactly when no excepted stoppage holds
  it, however many overlap. After that, nothing counts.
- No demurrage is charged while allowance is left, and the allowance is never overdrawn.
- In a minute that begins with no allowance, only `exceptions_on_demurrage` can stop the clock.
- Each port starts with exactly the allowance that `sharing` gives it, and the voyage never uses
  more than the contract grants.

Given the two statements of a call:
- The disagreements are exactly the intervals that they count differently. Their demurrage time
  adds up to the difference between the statements.
- An amount of time is priced at its share of the daily rate, to the nearest cent.

## What's checked on every run
Nothing is proved of the Python. Its statement is refused unless it has each minute in port exactly once.

## What's only tested
Reading the terms and the log, local times, the calendar, turning notice periods and days off into
stoppages, adding up the money, and printing. The final bill is compared with a simple model on
generated voyages, and the two counters are tested to agree when no stoppages overlap.

A call's counting time grows with the square of its events. One with 40,000 takes several seconds.
