MV Kalliopi: 5 hatches, demurrage USD 18,000.00 a day
Time that a port leaves unused passes to the next.

OLD COUNTER

Volos, arrived 2027-02-01, allowed 48:00 (Europe/Athens time)
From              To                Allowance      Left  Demurrage  Remarks
Mon 01 Feb 06:00  Mon 01 Feb 12:00          -  48:00:00          -  notice
Mon 01 Feb 12:00  Wed 03 Feb 12:00   48:00:00         -          -  time counts
Wed 03 Feb 12:00  Thu 04 Feb 12:00          -         -   24:00:00  time counts
Thu 04 Feb 12:00  Thu 04 Feb 15:00          -         -          -  cargo completed
Total                                48:00:00             24:00:00  USD 18,000.00

Demurrage due: USD 18,000.00

NEW COUNTER

Volos, arrived 2027-02-01, allowed 48:00 (Europe/Athens time)
From              To                Allowance      Left  Demurrage  Remarks
Mon 01 Feb 06:00  Mon 01 Feb 12:00          -  48:00:00          -  notice period
Mon 01 Feb 12:00  Tue 02 Feb 06:00   18:00:00  30:00:00          -  time counts
Tue 02 Feb 06:00  Tue 02 Feb 08:30          -  30:00:00          -  shifting
Tue 02 Feb 08:30  Wed 03 Feb 14:30   30:00:00         -          -  time counts
Wed 03 Feb 14:30  Thu 04 Feb 12:00          -         -   21:30:00  time counts
Thu 04 Feb 12:00  Thu 04 Feb 15:00          -         -          -  cargo completed
Total                                48:00:00             21:30:00  USD 16,125.00

Demurrage due: USD 16,125.00

DISAGREEMENTS (new less old)

Cost is what the interval changes on the bill. Worth is the allowance's difference at the
demurrage rate, which only reaches the bill later, if the allowance runs out.

Volos, arrived 2027-02-01, allowed 48:00 (Europe/Athens time)
From              To                Allowance      Worth  Demurrage       Cost  Old counter | new counter
Tue 02 Feb 06:00  Tue 02 Feb 08:30   -2:30:00  -1,875.00          -       0.00  time counts | shifting
Wed 03 Feb 12:00  Wed 03 Feb 14:30    2:30:00   1,875.00   -2:30:00  -1,875.00  on demurrage, time counts | time counts

Old counter's bill     USD 18,000.00
Cost of disagreements  USD -1,875.00
New counter's bill     USD 16,125.00
