MV Kalliopi: 5 hatches, demurrage USD 18,000.00 a day
Time that a port leaves unused passes to the next.

OLD COUNTER

Brake, arrived 2027-05-07, allowed 4:00 (Europe/Berlin time)
From              To                Allowance  Left  Demurrage  Remarks
Fri 07 May 05:00  Fri 07 May 09:00    4:00:00     -          -  time counts
Fri 07 May 09:00  Fri 07 May 14:00          -     -    5:00:00  time counts
Fri 07 May 14:00  Fri 07 May 15:00          -     -          -  cargo completed
Total                                 4:00:00          5:00:00  USD 3,750.00

Volos, arrived 2027-12-24, allowed 12:00 (Europe/Athens time)
From              To                Allowance  Left  Demurrage  Remarks
Fri 24 Dec 08:00  Fri 24 Dec 20:00   12:00:00     -          -  time counts
Fri 24 Dec 20:00  Mon 27 Dec 16:00          -     -   68:00:00  time counts
Mon 27 Dec 16:00  Mon 27 Dec 17:00          -     -          -  cargo completed
Total                                12:00:00         68:00:00  USD 51,000.00

Demurrage due: USD 54,750.00

NEW COUNTER

Brake, arrived 2027-05-07, allowed 4:00 (Europe/Berlin time)
From              To                Allowance     Left  Demurrage  Remarks
Fri 07 May 05:00  Fri 07 May 08:00          -  4:00:00          -  Ascension Day
Fri 07 May 08:00  Fri 07 May 12:00    4:00:00        -          -  time counts
Fri 07 May 12:00  Fri 07 May 14:00          -        -    2:00:00  time counts
Fri 07 May 14:00  Fri 07 May 15:00          -        -          -  cargo completed
Total                                 4:00:00             2:00:00  USD 1,500.00

Volos, arrived 2027-12-24, allowed 12:00 (Europe/Athens time)
From              To                Allowance     Left  Demurrage  Remarks
Fri 24 Dec 08:00  Fri 24 Dec 12:00    4:00:00  8:00:00          -  time counts
Fri 24 Dec 12:00  Sat 25 Dec 12:00          -  8:00:00          -  Christmas Day
Sat 25 Dec 12:00  Sun 26 Dec 00:00          -  8:00:00          -  Christmas Day + Second Day of Christmas
Sun 26 Dec 00:00  Sun 26 Dec 06:00          -  8:00:00          -  Christmas Day + Second Day of Christmas + Sunday
Sun 26 Dec 06:00  Mon 27 Dec 00:00          -  8:00:00          -  Second Day of Christmas + Sunday
Mon 27 Dec 00:00  Mon 27 Dec 06:00          -  8:00:00          -  Second Day of Christmas
Mon 27 Dec 06:00  Mon 27 Dec 14:00    8:00:00        -          -  time counts
Mon 27 Dec 14:00  Mon 27 Dec 16:00          -        -    2:00:00  time counts
Mon 27 Dec 16:00  Mon 27 Dec 17:00          -        -          -  cargo completed
Total                                12:00:00             2:00:00  USD 1,500.00

Demurrage due: USD 3,000.00

DISAGREEMENTS (new less old)

Cost is what the interval changes on the bill. Worth is the allowance's difference at the
demurrage rate, which only reaches the bill later, if the allowance runs out.

Brake, arrived 2027-05-07, allowed 4:00 (Europe/Berlin time)
From              To                Allowance      Worth  Demurrage       Cost  Old counter | new counter
Fri 07 May 05:00  Fri 07 May 08:00   -3:00:00  -2,250.00          -       0.00  time counts | Ascension Day
Fri 07 May 09:00  Fri 07 May 12:00    3:00:00   2,250.00   -3:00:00  -2,250.00  on demurrage, time counts | time counts

Volos, arrived 2027-12-24, allowed 12:00 (Europe/Athens time)
From              To                Allowance      Worth  Demurrage        Cost  Old counter | new counter
Fri 24 Dec 12:00  Fri 24 Dec 20:00   -8:00:00  -6,000.00          -        0.00  time counts | Christmas Day
Fri 24 Dec 20:00  Sat 25 Dec 12:00          -       0.00  -16:00:00  -12,000.00  on demurrage, time counts | Christmas Day
Sat 25 Dec 12:00  Sun 26 Dec 00:00          -       0.00  -12:00:00   -9,000.00  on demurrage, time counts | Christmas Day + Second Day of Christmas
Sun 26 Dec 00:00  Sun 26 Dec 06:00          -       0.00   -6:00:00   -4,500.00  on demurrage, time counts | Christmas Day + Second Day of Christmas + Sunday
Sun 26 Dec 06:00  Mon 27 Dec 00:00          -       0.00  -18:00:00  -13,500.00  on demurrage, time counts | Second Day of Christmas + Sunday
Mon 27 Dec 00:00  Mon 27 Dec 06:00          -       0.00   -6:00:00   -4,500.00  on demurrage, time counts | Second Day of Christmas
Mon 27 Dec 06:00  Mon 27 Dec 14:00    8:00:00   6,000.00   -8:00:00   -6,000.00  on demurrage, time counts | time counts

Old counter's bill      USD 54,750.00
Cost of disagreements  USD -51,750.00
New counter's bill       USD 3,000.00
