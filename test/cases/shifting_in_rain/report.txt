MV Kalliopi: 5 hatches, demurrage USD 18,000.00 a day
Time that a port leaves unused passes to the next.

OLD COUNTER

Volos, arrived 2027-02-01, allowed 48:00 (Europe/Athens time)
From              To                Allowance      Left  Demurrage  Remarks
Mon 01 Feb 06:00  Mon 01 Feb 12:00          -  48:00:00          -  notice
Mon 01 Feb 12:00  Tue 02 Feb 10:00   22:00:00  26:00:00          -  time counts
Tue 02 Feb 10:00  Tue 02 Feb 12:00          -  26:00:00          -  less rain
Tue 02 Feb 12:00  Tue 02 Feb 13:00    1:00:00  25:00:00          -  time counts
Tue 02 Feb 13:00  Tue 02 Feb 17:00    2:24:00  22:36:00          -  less 2/5 breakdown
Tue 02 Feb 17:00  Wed 03 Feb 15:36   22:36:00         -          -  time counts
Wed 03 Feb 15:36  Thu 04 Feb 12:00          -         -   20:24:00  time counts
Thu 04 Feb 12:00  Thu 04 Feb 15:00          -         -          -  cargo completed
Total                                48:00:00             20:24:00  USD 15,300.00

Demurrage due: USD 15,300.00

NEW COUNTER

Volos, arrived 2027-02-01, allowed 48:00 (Europe/Athens time)
From              To                Allowance      Left  Demurrage  Remarks
Mon 01 Feb 06:00  Mon 01 Feb 12:00          -  48:00:00          -  notice period
Mon 01 Feb 12:00  Tue 02 Feb 10:00   22:00:00  26:00:00          -  time counts
Tue 02 Feb 10:00  Tue 02 Feb 11:00          -  26:00:00          -  rain
Tue 02 Feb 11:00  Tue 02 Feb 12:00          -  26:00:00          -  rain + shifting
Tue 02 Feb 12:00  Tue 02 Feb 13:00          -  26:00:00          -  shifting
Tue 02 Feb 13:00  Tue 02 Feb 14:00          -  26:00:00          -  shifting + breakdown at hatches 2 3
Tue 02 Feb 14:00  Tue 02 Feb 17:00    1:48:00  24:12:00          -  breakdown at hatches 2 3: 3/5 counts
Tue 02 Feb 17:00  Wed 03 Feb 17:12   24:12:00         -          -  time counts
Wed 03 Feb 17:12  Thu 04 Feb 12:00          -         -   18:48:00  time counts
Thu 04 Feb 12:00  Thu 04 Feb 15:00          -         -          -  cargo completed
Total                                48:00:00             18:48:00  USD 14,100.00

Demurrage due: USD 14,100.00

DISAGREEMENTS (new less old)

Cost is what the interval changes on the bill. Worth is the allowance's difference at the
demurrage rate, which only reaches the bill later, if the allowance runs out.

Volos, arrived 2027-02-01, allowed 48:00 (Europe/Athens time)
From              To                Allowance     Worth  Demurrage       Cost  Old counter | new counter
Tue 02 Feb 12:00  Tue 02 Feb 13:00   -1:00:00   -750.00          -       0.00  time counts | shifting
Tue 02 Feb 13:00  Tue 02 Feb 14:00   -0:36:00   -450.00          -       0.00  less 2/5 breakdown | shifting + breakdown at hatches 2 3
Wed 03 Feb 15:36  Wed 03 Feb 17:12    1:36:00  1,200.00   -1:36:00  -1,200.00  on demurrage, time counts | time counts

Old counter's bill     USD 15,300.00
Cost of disagreements  USD -1,200.00
New counter's bill     USD 14,100.00
