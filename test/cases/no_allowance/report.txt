MV Kalliopi: 5 hatches, demurrage USD 18,000.00 a day
Each port has only its own allowance.

OLD COUNTER

Volos, arrived 2027-02-01, allowed 48:00 (Europe/Athens time)
From              To                Allowance      Left  Demurrage  Remarks
Mon 01 Feb 06:00  Mon 01 Feb 12:00          -  48:00:00          -  notice
Mon 01 Feb 12:00  Mon 01 Feb 22:00   10:00:00  38:00:00          -  time counts
Mon 01 Feb 22:00  Mon 01 Feb 23:00          -  38:00:00          -  cargo completed
Total                                10:00:00                    -  USD 0.00

Ravenna, arrived 2027-02-08, allowed 0:00 (Europe/Rome time)
From              To                Allowance  Left  Demurrage  Remarks
Mon 08 Feb 06:00  Mon 08 Feb 17:00          -     -   11:00:00  time counts
Mon 08 Feb 17:00  Mon 08 Feb 22:00          -     -    4:00:00  less 1/5 strike
Mon 08 Feb 22:00  Mon 08 Feb 23:00          -     -          -  cargo completed
Total                                       -         15:00:00  USD 11,250.00

Demurrage due: USD 11,250.00

NEW COUNTER

Volos, arrived 2027-02-01, allowed 48:00 (Europe/Athens time)
From              To                Allowance      Left  Demurrage  Remarks
Mon 01 Feb 06:00  Mon 01 Feb 12:00          -  48:00:00          -  notice period
Mon 01 Feb 12:00  Mon 01 Feb 22:00   10:00:00  38:00:00          -  time counts
Mon 01 Feb 22:00  Mon 01 Feb 23:00          -  38:00:00          -  cargo completed
Total                                10:00:00                    -  USD 0.00

Ravenna, arrived 2027-02-08, allowed 0:00 (Europe/Rome time)
From              To                Allowance  Left  Demurrage  Remarks
Mon 08 Feb 06:00  Mon 08 Feb 10:00          -     -    4:00:00  awaiting notice (not excepted)
Mon 08 Feb 10:00  Mon 08 Feb 16:00          -     -    6:00:00  notice period (not excepted)
Mon 08 Feb 16:00  Mon 08 Feb 17:00          -     -    1:00:00  time counts
Mon 08 Feb 17:00  Mon 08 Feb 22:00          -     -    4:00:00  strike at hatch 1: 4/5 counts
Mon 08 Feb 22:00  Mon 08 Feb 23:00          -     -          -  cargo completed
Total                                       -         15:00:00  USD 11,250.00

Demurrage due: USD 11,250.00

DISAGREEMENTS (new less old)

Cost is what the interval changes on the bill. Worth is the allowance's difference at the
demurrage rate, which only reaches the bill later, if the allowance runs out.

Volos, arrived 2027-02-01, allowed 48:00 (Europe/Athens time)
The counters agree.

Ravenna, arrived 2027-02-08, allowed 0:00 (Europe/Rome time)
The counters agree.

Old counter's bill     USD 11,250.00
Cost of disagreements       USD 0.00
New counter's bill     USD 11,250.00
