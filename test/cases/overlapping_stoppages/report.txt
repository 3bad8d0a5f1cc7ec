MV Kalliopi: 5 hatches, demurrage USD 18,000.00 a day
Time that a port leaves unused passes to the next.

OLD COUNTER

Volos, arrived 2027-03-23, allowed 48:00 (Europe/Athens time)
From              To                Allowance      Left  Demurrage  Remarks
Tue 23 Mar 06:00  Tue 23 Mar 08:00    2:00:00  46:00:00          -  time counts
Tue 23 Mar 08:00  Tue 23 Mar 10:00    1:12:00  44:48:00          -  less 2/5 breakdown
Tue 23 Mar 10:00  Tue 23 Mar 12:00          -  44:48:00          -  less rain
Tue 23 Mar 12:00  Thu 25 Mar 00:00   36:00:00   8:48:00          -  time counts
Thu 25 Mar 00:00  Thu 25 Mar 09:00          -   8:48:00          -  less Independence Day
Thu 25 Mar 09:00  Thu 25 Mar 17:00   -8:00:00  16:48:00          -  less Independence Day, less rain
Thu 25 Mar 17:00  Fri 26 Mar 00:00          -  16:48:00          -  less Independence Day
Fri 26 Mar 00:00  Fri 26 Mar 16:48   16:48:00         -          -  time counts
Fri 26 Mar 16:48  Sat 27 Mar 12:00          -         -   19:12:00  time counts
Sat 27 Mar 12:00  Sat 27 Mar 14:00          -         -          -  cargo completed
Total                                48:00:00             19:12:00  USD 14,400.00

Demurrage due: USD 14,400.00

NEW COUNTER

Volos, arrived 2027-03-23, allowed 48:00 (Europe/Athens time)
From              To                Allowance      Left  Demurrage  Remarks
Tue 23 Mar 06:00  Tue 23 Mar 08:00    2:00:00  46:00:00          -  time counts
Tue 23 Mar 08:00  Tue 23 Mar 10:00    1:12:00  44:48:00          -  breakdown at hatches 2 3: 3/5 counts
Tue 23 Mar 10:00  Tue 23 Mar 12:00          -  44:48:00          -  rain + breakdown at hatches 2 3
Tue 23 Mar 12:00  Tue 23 Mar 18:00    3:36:00  41:12:00          -  breakdown at hatches 2 3: 3/5 counts
Tue 23 Mar 18:00  Thu 25 Mar 00:00   30:00:00  11:12:00          -  time counts
Thu 25 Mar 00:00  Thu 25 Mar 09:00          -  11:12:00          -  Independence Day
Thu 25 Mar 09:00  Thu 25 Mar 17:00          -  11:12:00          -  Independence Day + rain
Thu 25 Mar 17:00  Fri 26 Mar 00:00          -  11:12:00          -  Independence Day
Fri 26 Mar 00:00  Fri 26 Mar 11:12   11:12:00         -          -  time counts
Fri 26 Mar 11:12  Sat 27 Mar 12:00          -         -   24:48:00  time counts
Sat 27 Mar 12:00  Sat 27 Mar 14:00          -         -          -  cargo completed
Total                                48:00:00             24:48:00  USD 18,600.00

Demurrage due: USD 18,600.00

DISAGREEMENTS (new less old)

Cost is what the interval changes on the bill. Worth is the allowance's difference at the
demurrage rate, which only reaches the bill later, if the allowance runs out.

Volos, arrived 2027-03-23, allowed 48:00 (Europe/Athens time)
From              To                Allowance      Worth  Demurrage      Cost  Old counter | new counter
Tue 23 Mar 12:00  Tue 23 Mar 18:00   -2:24:00  -1,800.00          -      0.00  time counts | breakdown at hatches 2 3: 3/5 counts
Thu 25 Mar 09:00  Thu 25 Mar 17:00    8:00:00   6,000.00          -      0.00  less Independence Day, less rain | Independence Day + rain
Fri 26 Mar 11:12  Fri 26 Mar 16:48   -5:36:00  -4,200.00    5:36:00  4,200.00  time counts | on demurrage, time counts

Old counter's bill     USD 14,400.00
Cost of disagreements   USD 4,200.00
New counter's bill     USD 18,600.00
