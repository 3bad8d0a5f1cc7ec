MV Kalliopi: 5 hatches, demurrage USD 18,000.00 a day
Time that a port leaves unused passes to the next.

OLD COUNTER

Volos, arrived 2027-02-01, allowed 48:00 (Europe/Athens time)
From              To                Allowance      Left  Demurrage  Remarks
Mon 01 Feb 06:00  Mon 01 Feb 12:00          -  48:00:00          -  notice
Mon 01 Feb 12:00  Tue 02 Feb 18:00   30:00:00  18:00:00          -  time counts
Tue 02 Feb 18:00  Tue 02 Feb 23:00          -  18:00:00          -  cargo completed
Total                                30:00:00                    -  USD 0.00

Ravenna, arrived 2027-02-08, allowed 24:00 (Europe/Rome time)
From              To                Allowance      Left  Demurrage  Remarks
Mon 08 Feb 06:00  Mon 08 Feb 12:00          -  42:00:00          -  notice
Mon 08 Feb 12:00  Wed 10 Feb 06:00   42:00:00         -          -  time counts
Wed 10 Feb 06:00  Wed 10 Feb 14:00          -         -    8:00:00  time counts
Wed 10 Feb 14:00  Wed 10 Feb 16:00          -         -          -  cargo completed
Total                                42:00:00              8:00:00  USD 6,000.00

Demurrage due: USD 6,000.00

NEW COUNTER

Volos, arrived 2027-02-01, allowed 48:00 (Europe/Athens time)
From              To                Allowance      Left  Demurrage  Remarks
Mon 01 Feb 06:00  Mon 01 Feb 12:00          -  48:00:00          -  notice period
Mon 01 Feb 12:00  Tue 02 Feb 06:00   18:00:00  30:00:00          -  time counts
Tue 02 Feb 06:00  Tue 02 Feb 08:00          -  30:00:00          -  shifting
Tue 02 Feb 08:00  Tue 02 Feb 18:00   10:00:00  20:00:00          -  time counts
Tue 02 Feb 18:00  Tue 02 Feb 23:00          -  20:00:00          -  cargo completed
Total                                28:00:00                    -  USD 0.00

Ravenna, arrived 2027-02-08, allowed 24:00 (Europe/Rome time)
From              To                Allowance      Left  Demurrage  Remarks
Mon 08 Feb 06:00  Mon 08 Feb 12:00          -  44:00:00          -  notice period
Mon 08 Feb 12:00  Wed 10 Feb 08:00   44:00:00         -          -  time counts
Wed 10 Feb 08:00  Wed 10 Feb 14:00          -         -    6:00:00  time counts
Wed 10 Feb 14:00  Wed 10 Feb 16:00          -         -          -  cargo completed
Total                                44:00:00              6:00:00  USD 4,500.00

Demurrage due: USD 4,500.00

DISAGREEMENTS (new less old)

Cost is what the interval changes on the bill. Worth is the allowance's difference at the
demurrage rate, which only reaches the bill later, if the allowance runs out.

Volos, arrived 2027-02-01, allowed 48:00 (Europe/Athens time)
From              To                Allowance      Worth  Demurrage  Cost  Old counter | new counter
Tue 02 Feb 06:00  Tue 02 Feb 08:00   -2:00:00  -1,500.00          -  0.00  time counts | shifting

Ravenna, arrived 2027-02-08, allowed 24:00 (Europe/Rome time)
From              To                Allowance     Worth  Demurrage       Cost  Old counter | new counter
Wed 10 Feb 06:00  Wed 10 Feb 08:00    2:00:00  1,500.00   -2:00:00  -1,500.00  on demurrage, time counts | time counts

Old counter's bill      USD 6,000.00
Cost of disagreements  USD -1,500.00
New counter's bill      USD 4,500.00
