# Reviews

## 2027-01-06, of 9b9cefc
**No bug was found.**

### What was tried
All of it ran through the built program.
- The owner's 14 cases, and 2,000 random voyages against a minute-by-minute model written for this
  review, which shares only the holiday calendar. They had shifts, overtime, working weeks, each kind
  of sharing, ties, both changes of the clocks and years up to 2099. The new statement's times and
  figures matched, the costs added up to the difference between the bills, and the old statement was
  the same without the shifts, the overtime and the working weeks.
- About 130 odd inputs: byte order marks, CRLF, extra and repeated columns and keys, stray quotes,
  Greek names, odd rates, periods, zones and offsets, the years 1970 and 9999, and a file given twice.
  None caused a panic. The sample's log was cut at every byte, and refused unless only its last
  newline was lost.
- Links, pipes, the report fed back in, a full or closed output, and stray Python files and settings.
- 40,000 shifting events take 5 s, and 3,000 ports take 1 s. 2,000 stoppages at once take 4 s and
  print 124 MB, as README.md warns.

### For the owner to decide
Each of these follows NOTES.md, but could put a wrong amount on a bill, with exit code 0. The terms are
the sample's, for Volos alone, unless the sample's log is named. The owner has already settled the
rules behind 2, 3 and 4, so those only show what they can cost.

1. **A shift on demurrage is charged, and no terms can let it off.** Work runs from 2027-02-01 06:00 to
   02-04 12:00, with a shift on 02-04 from 06:00 to 08:30. The bill is USD 22,500, of which the shift is
   USD 1,875. The ticket says that the charterer shouldn't lose that time, and SPEC.md that only the
   contract's exceptions stop demurrage. This is the open question in NOTES.md.
2. **A range of times is read as an offset from UTC.** In the sample's log, complete Ravenna's cargo at
   `2026-04-18 10:00-10:30`, and sail on 04-19 at 08:00. That's taken as 10:00 at UTC-10:30, which is
   22:30 in port, and the bill goes from USD 28,800 to 38,175. A wrong sign passes too: ending the last
   breakdown at `18:00-02:00` takes off USD 600. Either is refused only if it puts the rows out of order.
   Should an offset be refused unless it's UTC or the port's own?
3. **A holiday that the calendar lacks is a working day, and one that was moved can't be taken out.** An
   Italian port that's allowed 24:00 and works from 2027-10-04 00:00 to 10-06 00:00 bills USD 18,000,
   or nothing once the holiday is logged. A logged holiday isn't stretched by `holiday_hours`. The same
   two days at Volos from 2024-05-01 bill nothing, and no row can say that Labour Day was moved and
   1 May was worked. That could matter this year, when 1 May is the day before Orthodox Easter.
4. **With no allowance, the ship is charged for before notice is even tendered.** She arrives on
   2027-02-01 at 06:00, tenders a day later, and completes 12 hours after that, with `work_ends_notice`
   false. An allowance of 0:01 bills USD 4,487.50, and 0:00 bills USD 27,000.
5. **A holiday at one hatch shuts the whole office.** With `office_hours` of 08:00 to 17:00 and
   `work_ends_notice` false, work runs from 2027-02-01 06:00 to 02-04 18:00. A `holiday` at hatch 1 for
   the first 24 hours takes the bill from USD 21,000 to 3,000.
6. **Terms under which the office never opens are accepted.** With those hours, `work_ends_notice` false
   and the weekend written backwards, as `Mon 08:00 to Fri 17:00`, work from 2027-02-01 06:00 to
   02-05 12:00 is all `awaiting office hours`. The new bill is nothing, and the old is USD 36,000.
7. **The old counter's bill depends on the order of two rows in one minute.** With 1:00 allowed, work
   runs on 2027-02-01 from 06:00 to 18:00. Hatch 1 is broken down from 08:00 to 10:00, and hatch 2 from
   10:00 to 15:00. If `ended` comes first at 10:00, both counters bill USD 7,200. If `began` does, the old
   one bills USD 7,950, though no minute has two stoppages. The new bill is right either way.

### What's called proved
In a scratch copy, five slips were made at once, and all 90 claims were still proved:
- A statement of the old counter that fails its check is replaced by a blank one.
- The report swaps the two counts when it prices the disagreements.
- The printed statement leaves out each line that has demurrage.
- The command gives each port no allowance.
- The log's rain rows are dropped.

README.md called it proved that the first can't happen, and could be read so for the second. It named
the gaps for the others, but away from the rules that they limit.

## 2027-01-07, of f0c3404
**No bug was found.** The code is as it was for the review above, so this one looked elsewhere.

### What was tried
All of it ran through the built program.
- **Earlier versions.** 600 random voyages without shifts print just what fbed54f did, and 600 without
  working weeks or overtime either print just what ec2581b did, as the two tickets require.
- **The release.** 600 voyages with all of those print the same from `stet release` as from `stet build`,
  and doubling each `began` and `ended` row leaves the new bill alone. The sample's report is the same
  from a moved folder with a Greek name, through a link, with an empty environment, and 16 at a time.
- **Zones and Easter.** In each of 598 zones, the counters agree on a call from 2000 to 2099. The printed
  Easter Mondays match python-dateutil's in all four countries and all 100 years.
- **Losing Python.** Its processes were killed before, during and after their work. The report was
  whole or absent, and the exit code was 0 only if it was whole. Losing the old counter while it counts
  gives 4. Killing the runtime's launcher before it's needed gives 101, and a missing
  waiting-clock.foreign gives 2, each with a message. A paused counter is waited for, as README.md says.
- **About 130 odd inputs:** a column of remarks, other encodings and separators, text after a time, ways
  to write rates and hatches, and a working week at each end of the calendar and of the clock. None
  caused a panic.

### For the owner to decide
Each of these is a slip in the input that puts a wrong amount on a bill, with exit code 0. None breaks
a written rule. They're numbered on from the seven above.

8. **Two ditto marks in a column of remarks hide the rows between them.** A column that the program
   doesn't know is ignored, which README.md doesn't mention. With the sample's terms for Volos alone,
   this log bills USD 16,500, and USD 10,500 without the two `"`:

       port,time,event,hatches,remarks
       Volos,2027-02-01 06:00,arrived,,
       Volos,2027-02-01 06:00,notice tendered,,
       Volos,2027-02-01 06:00,work started,,
       Volos,2027-02-01 10:00,rain began,,heavy
       Volos,2027-02-01 12:00,rain ended,,"
       Volos,2027-02-02 08:00,rain began,,light
       Volos,2027-02-02 16:00,rain ended,,"
       Volos,2027-02-04 06:00,cargo completed,,
       Volos,2027-02-04 06:00,sailed,,

   The second shower is on neither statement, and "The counters agree." By CSV's rules it's part of one
   quoted remark, so this isn't counted as a bug, and it takes a log that's typed by hand. Should other
   columns be refused, or a cell that runs over several lines?
9. **With such a column, hatches that are written with a comma can lose one.** Give the sample's log a
   fifth column, even one with no name, and end both rows of its first breakdown with `2,3`. Only hatch 2
   is let off, and the bill goes from USD 28,800 to 30,000. With four columns, those rows are refused.
10. **A rate with a Greek thousands point is read as a thousandth of itself.** `18.000`, with or without
    quotes, makes the sample's bill USD 28.80. The report's first line does show 18.00 a day. `18000.005`
    is refused for having three digits after the point. Should `18.000` be too?
11. **A wrong country or zone passes, and the report never shows the country.** NOTES.md names this gap.
    A port in Europe/Rome that's allowed 24:00 and works from 2027-03-25 00:00 to 03-27 00:00 bills
    USD 18,000 as `IT`. Left as `GR` from the port above it, it gets Independence Day and bills nothing.
    Volos in `Etc/GMT-2`, working from then to 03-30 00:00, misses the change of the clocks, and bills
    USD 36,000 for 35,250.
