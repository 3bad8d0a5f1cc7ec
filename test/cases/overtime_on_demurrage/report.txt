MV Kalliopi: 5 hatches, demurrage USD 18,000.00 a day
Time that a port leaves unused passes to the next.

OLD COUNTER

Limassol, arrived 2027-03-26, allowed 2:00 (Asia/Nicosia time)
From              To                Allowance  Left  Demurrage  Remarks
Fri 26 Mar 08:00  Fri 26 Mar 10:00    2:00:00     -          -  time counts
Fri 26 Mar 10:00  Sun 28 Mar 00:00          -     -   38:00:00  time counts
Sun 28 Mar 00:00  Sun 28 Mar 10:00          -     -          -  less Sunday
Sun 28 Mar 10:00  Sun 28 Mar 11:00          -     -          -  cargo completed
Total                                 2:00:00         38:00:00  USD 28,500.00

Demurrage due: USD 28,500.00

NEW COUNTER

Limassol, arrived 2027-03-26, allowed 2:00 (Asia/Nicosia time)
From              To                Allowance  Left  Demurrage  Remarks
Fri 26 Mar 08:00  Fri 26 Mar 10:00    2:00:00     -          -  time counts
Fri 26 Mar 10:00  Fri 26 Mar 12:00          -     -    2:00:00  time counts
Fri 26 Mar 12:00  Sat 27 Mar 07:00          -     -          -  weekend
Sat 27 Mar 07:00  Sat 27 Mar 12:00          -     -    3:00:00  weekend + overtime at hatches 1 2 5: 3/5 counts
Sat 27 Mar 12:00  Sun 28 Mar 04:00          -     -          -  weekend
Sun 28 Mar 04:00  Sun 28 Mar 10:00          -     -    6:00:00  time counts
Sun 28 Mar 10:00  Sun 28 Mar 11:00          -     -          -  cargo completed
Total                                 2:00:00         11:00:00  USD 8,250.00

Demurrage due: USD 8,250.00

DISAGREEMENTS (new less old)

Cost is what the interval changes on the bill. Worth is the allowance's difference at the
demurrage rate, which only reaches the bill later, if the allowance runs out.

Limassol, arrived 2027-03-26, allowed 2:00 (Asia/Nicosia time)
From              To                Allowance  Worth  Demurrage        Cost  Old counter | new counter
Fri 26 Mar 12:00  Sat 27 Mar 07:00          -   0.00  -19:00:00  -14,250.00  on demurrage, time counts | on demurrage, weekend
Sat 27 Mar 07:00  Sat 27 Mar 12:00          -   0.00   -2:00:00   -1,500.00  on demurrage, time counts | on demurrage, weekend + overtime at hatches 1 2 5: 3/5 counts
Sat 27 Mar 12:00  Sun 28 Mar 00:00          -   0.00  -12:00:00   -9,000.00  on demurrage, time counts | on demurrage, weekend
Sun 28 Mar 04:00  Sun 28 Mar 10:00          -   0.00    6:00:00    4,500.00  on demurrage, less Sunday | on demurrage, time counts

Old counter's bill      USD 28,500.00
Cost of disagreements  USD -20,250.00
New counter's bill       USD 8,250.00
