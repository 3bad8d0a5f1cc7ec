MV Kalliopi: 5 hatches, demurrage USD 18,000.00 a day
Time that a port leaves unused passes to the next.

OLD COUNTER

Ravenna, arrived 2027-02-01, allowed 24:00 (Europe/Rome time)
From              To                Allowance      Left  Demurrage  Remarks
Mon 01 Feb 05:00  Mon 01 Feb 12:00          -  24:00:00          -  notice
Mon 01 Feb 12:00  Tue 02 Feb 12:00   24:00:00         -          -  time counts
Tue 02 Feb 12:00  Tue 02 Feb 20:00          -         -    8:00:00  time counts
Tue 02 Feb 20:00  Tue 02 Feb 22:00          -         -          -  cargo completed
Total                                24:00:00              8:00:00  USD 6,000.00

Demurrage due: USD 6,000.00

NEW COUNTER

Ravenna, arrived 2027-02-01, allowed 24:00 (Europe/Rome time)
From              To                Allowance      Left  Demurrage  Remarks
Mon 01 Feb 05:00  Mon 01 Feb 06:00          -  24:00:00          -  awaiting notice
Mon 01 Feb 06:00  Mon 01 Feb 07:00          -  24:00:00          -  awaiting office hours
Mon 01 Feb 07:00  Mon 01 Feb 08:00          -  24:00:00          -  awaiting office hours + shifting
Mon 01 Feb 08:00  Mon 01 Feb 09:00          -  24:00:00          -  notice period + shifting
Mon 01 Feb 09:00  Mon 01 Feb 13:00          -  24:00:00          -  notice period
Mon 01 Feb 13:00  Mon 01 Feb 14:00          -  24:00:00          -  notice period + shifting
Mon 01 Feb 14:00  Mon 01 Feb 15:30          -  24:00:00          -  shifting
Mon 01 Feb 15:30  Tue 02 Feb 15:30   24:00:00         -          -  time counts
Tue 02 Feb 15:30  Tue 02 Feb 20:00          -         -    4:30:00  time counts
Tue 02 Feb 20:00  Tue 02 Feb 22:00          -         -          -  cargo completed
Total                                24:00:00              4:30:00  USD 3,375.00

Demurrage due: USD 3,375.00

DISAGREEMENTS (new less old)

Cost is what the interval changes on the bill. Worth is the allowance's difference at the
demurrage rate, which only reaches the bill later, if the allowance runs out.

Ravenna, arrived 2027-02-01, allowed 24:00 (Europe/Rome time)
From              To                Allowance      Worth  Demurrage       Cost  Old counter | new counter
Mon 01 Feb 12:00  Mon 01 Feb 13:00   -1:00:00    -750.00          -       0.00  time counts | notice period
Mon 01 Feb 13:00  Mon 01 Feb 14:00   -1:00:00    -750.00          -       0.00  time counts | notice period + shifting
Mon 01 Feb 14:00  Mon 01 Feb 15:30   -1:30:00  -1,125.00          -       0.00  time counts | shifting
Tue 02 Feb 12:00  Tue 02 Feb 15:30    3:30:00   2,625.00   -3:30:00  -2,625.00  on demurrage, time counts | time counts

Old counter's bill      USD 6,000.00
Cost of disagreements  USD -2,625.00
New counter's bill      USD 3,375.00
