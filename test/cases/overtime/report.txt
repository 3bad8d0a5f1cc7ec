MV Kalliopi: 5 hatches, demurrage USD 18,000.00 a day
Time that a port leaves unused passes to the next.

OLD COUNTER

Volos, arrived 2027-02-04, allowed 48:00 (Europe/Athens time)
From              To                Allowance      Left  Demurrage  Remarks
Thu 04 Feb 06:00  Thu 04 Feb 14:00          -  48:00:00          -  notice
Thu 04 Feb 14:00  Sat 06 Feb 10:00   44:00:00   4:00:00          -  time counts
Sat 06 Feb 10:00  Sat 06 Feb 12:00          -   4:00:00          -  less rain
Sat 06 Feb 12:00  Sat 06 Feb 14:00    1:36:00   2:24:00          -  less 1/5 breakdown
Sat 06 Feb 14:00  Sat 06 Feb 16:24    2:24:00         -          -  time counts
Sat 06 Feb 16:24  Mon 08 Feb 12:00          -         -   43:36:00  time counts
Mon 08 Feb 12:00  Mon 08 Feb 14:00          -         -          -  cargo completed
Total                                48:00:00             43:36:00  USD 32,700.00

Ravenna, arrived 2027-02-12, allowed 24:00 (Europe/Rome time)
From              To                Allowance      Left  Demurrage  Remarks
Fri 12 Feb 14:00  Fri 12 Feb 20:00          -  24:00:00          -  notice
Fri 12 Feb 20:00  Sat 13 Feb 20:00   24:00:00         -          -  time counts
Sat 13 Feb 20:00  Mon 15 Feb 12:00          -         -   40:00:00  time counts
Mon 15 Feb 12:00  Mon 15 Feb 13:00          -         -          -  cargo completed
Total                                24:00:00             40:00:00  USD 30,000.00

Demurrage due: USD 62,700.00

NEW COUNTER

Volos, arrived 2027-02-04, allowed 48:00 (Europe/Athens time)
From              To                Allowance      Left  Demurrage  Remarks
Thu 04 Feb 06:00  Thu 04 Feb 08:00          -  48:00:00          -  awaiting notice
Thu 04 Feb 08:00  Thu 04 Feb 14:00          -  48:00:00          -  notice period
Thu 04 Feb 14:00  Fri 05 Feb 17:00   27:00:00  21:00:00          -  time counts
Fri 05 Feb 17:00  Sat 06 Feb 08:00          -  21:00:00          -  weekend
Sat 06 Feb 08:00  Sat 06 Feb 10:00    0:48:00  20:12:00          -  weekend + overtime at hatches 1 2: 2/5 counts
Sat 06 Feb 10:00  Sat 06 Feb 12:00          -  20:12:00          -  weekend + rain + overtime at hatches 1 2
Sat 06 Feb 12:00  Sat 06 Feb 14:00    0:24:00  19:48:00          -  weekend + breakdown at hatch 2 + overtime at hatches 1 2: 1/5 counts
Sat 06 Feb 14:00  Sat 06 Feb 16:00    0:48:00  19:00:00          -  weekend + overtime at hatches 1 2: 2/5 counts
Sat 06 Feb 16:00  Sat 06 Feb 18:00    1:12:00  17:48:00          -  weekend + overtime at hatches 1 2 + overtime at hatches 2 3: 3/5 counts
Sat 06 Feb 18:00  Sat 06 Feb 20:00    0:48:00  17:00:00          -  weekend + overtime at hatches 2 3: 2/5 counts
Sat 06 Feb 20:00  Sun 07 Feb 09:00          -  17:00:00          -  weekend
Sun 07 Feb 09:00  Sun 07 Feb 10:36    1:36:00  15:24:00          -  weekend + overtime
Sun 07 Feb 10:36  Mon 08 Feb 08:00          -  15:24:00          -  weekend
Mon 08 Feb 08:00  Mon 08 Feb 12:00    4:00:00  11:24:00          -  time counts
Mon 08 Feb 12:00  Mon 08 Feb 14:00          -  11:24:00          -  cargo completed
Total                                36:36:00                    -  USD 0.00

Ravenna, arrived 2027-02-12, allowed 24:00 (Europe/Rome time)
From              To                Allowance      Left  Demurrage  Remarks
Fri 12 Feb 14:00  Fri 12 Feb 20:00          -  35:24:00          -  notice period
Fri 12 Feb 20:00  Sun 14 Feb 00:00   28:00:00   7:24:00          -  time counts
Sun 14 Feb 00:00  Mon 15 Feb 00:00          -   7:24:00          -  Sunday
Mon 15 Feb 00:00  Mon 15 Feb 07:24    7:24:00         -          -  time counts
Mon 15 Feb 07:24  Mon 15 Feb 12:00          -         -    4:36:00  time counts
Mon 15 Feb 12:00  Mon 15 Feb 13:00          -         -          -  cargo completed
Total                                35:24:00              4:36:00  USD 3,450.00

Demurrage due: USD 3,450.00

DISAGREEMENTS (new less old)

Cost is what the interval changes on the bill. Worth is the allowance's difference at the
demurrage rate, which only reaches the bill later, if the allowance runs out.

Volos, arrived 2027-02-04, allowed 48:00 (Europe/Athens time)
From              To                Allowance       Worth  Demurrage        Cost  Old counter | new counter
Fri 05 Feb 17:00  Sat 06 Feb 08:00  -15:00:00  -11,250.00          -        0.00  time counts | weekend
Sat 06 Feb 08:00  Sat 06 Feb 10:00   -1:12:00     -900.00          -        0.00  time counts | weekend + overtime at hatches 1 2: 2/5 counts
Sat 06 Feb 12:00  Sat 06 Feb 14:00   -1:12:00     -900.00          -        0.00  less 1/5 breakdown | weekend + breakdown at hatch 2 + overtime at hatches 1 2: 1/5 counts
Sat 06 Feb 14:00  Sat 06 Feb 16:00   -1:12:00     -900.00          -        0.00  time counts | weekend + overtime at hatches 1 2: 2/5 counts
Sat 06 Feb 16:00  Sat 06 Feb 16:24   -0:09:36     -120.00          -        0.00  time counts | weekend + overtime at hatches 1 2 + overtime at hatches 2 3: 3/5 counts
Sat 06 Feb 16:24  Sat 06 Feb 18:00    0:57:36      720.00   -1:36:00   -1,200.00  on demurrage, time counts | weekend + overtime at hatches 1 2 + overtime at hatches 2 3: 3/5 counts
Sat 06 Feb 18:00  Sat 06 Feb 20:00    0:48:00      600.00   -2:00:00   -1,500.00  on demurrage, time counts | weekend + overtime at hatches 2 3: 2/5 counts
Sat 06 Feb 20:00  Sun 07 Feb 09:00          -        0.00  -13:00:00   -9,750.00  on demurrage, time counts | weekend
Sun 07 Feb 09:00  Sun 07 Feb 10:36    1:36:00    1,200.00   -1:36:00   -1,200.00  on demurrage, time counts | weekend + overtime
Sun 07 Feb 10:36  Mon 08 Feb 08:00          -        0.00  -21:24:00  -16,050.00  on demurrage, time counts | weekend
Mon 08 Feb 08:00  Mon 08 Feb 12:00    4:00:00    3,000.00   -4:00:00   -3,000.00  on demurrage, time counts | time counts

Ravenna, arrived 2027-02-12, allowed 24:00 (Europe/Rome time)
From              To                Allowance     Worth  Demurrage        Cost  Old counter | new counter
Sat 13 Feb 20:00  Sun 14 Feb 00:00    4:00:00  3,000.00   -4:00:00   -3,000.00  on demurrage, time counts | time counts
Sun 14 Feb 00:00  Mon 15 Feb 00:00          -      0.00  -24:00:00  -18,000.00  on demurrage, time counts | Sunday
Mon 15 Feb 00:00  Mon 15 Feb 07:24    7:24:00  5,550.00   -7:24:00   -5,550.00  on demurrage, time counts | time counts

Old counter's bill      USD 62,700.00
Cost of disagreements  USD -59,250.00
New counter's bill       USD 3,450.00
