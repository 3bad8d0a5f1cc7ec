MV Kalliopi: 5 hatches, demurrage USD 18,000.00 a day
Time that a port leaves unused passes to the next.

OLD COUNTER

Volos, arrived 2027-02-05, allowed 8:00 (Europe/Athens time)
From              To                Allowance  Left  Demurrage  Remarks
Fri 05 Feb 08:00  Fri 05 Feb 16:00    8:00:00     -          -  time counts
Fri 05 Feb 16:00  Sat 06 Feb 11:30          -     -   19:30:00  time counts
Sat 06 Feb 11:30  Sat 06 Feb 14:00          -     -    1:30:00  less 2/5 breakdown
Sat 06 Feb 14:00  Sun 07 Feb 00:00          -     -   10:00:00  time counts
Sun 07 Feb 00:00  Mon 08 Feb 00:00          -     -          -  less Sunday
Mon 08 Feb 00:00  Mon 08 Feb 12:00          -     -   12:00:00  time counts
Mon 08 Feb 12:00  Mon 08 Feb 14:00          -     -          -  cargo completed
Total                                 8:00:00         43:00:00  USD 32,250.00

Demurrage due: USD 32,250.00

NEW COUNTER

Volos, arrived 2027-02-05, allowed 8:00 (Europe/Athens time)
From              To                Allowance  Left  Demurrage  Remarks
Fri 05 Feb 08:00  Fri 05 Feb 16:00    8:00:00     -          -  time counts
Fri 05 Feb 16:00  Fri 05 Feb 17:00          -     -    1:00:00  time counts
Fri 05 Feb 17:00  Sat 06 Feb 08:00          -     -          -  weekend
Sat 06 Feb 08:00  Sat 06 Feb 11:00          -     -    3:00:00  weekend + overtime
Sat 06 Feb 11:00  Sat 06 Feb 11:30          -     -          -  weekend + shifting + overtime
Sat 06 Feb 11:30  Sat 06 Feb 12:00          -     -          -  weekend + shifting + breakdown at hatches 2 3 + overtime
Sat 06 Feb 12:00  Sat 06 Feb 14:00          -     -    1:12:00  weekend + breakdown at hatches 2 3 + overtime: 3/5 counts
Sat 06 Feb 14:00  Sat 06 Feb 16:00          -     -    2:00:00  weekend + overtime
Sat 06 Feb 16:00  Mon 08 Feb 08:00          -     -          -  weekend
Mon 08 Feb 08:00  Mon 08 Feb 09:00          -     -    1:00:00  time counts
Mon 08 Feb 09:00  Mon 08 Feb 10:00          -     -    1:00:00  rain (not excepted)
Mon 08 Feb 10:00  Mon 08 Feb 10:30          -     -          -  shifting + rain (not excepted)
Mon 08 Feb 10:30  Mon 08 Feb 11:00          -     -    0:30:00  rain (not excepted)
Mon 08 Feb 11:00  Mon 08 Feb 12:00          -     -    1:00:00  time counts
Mon 08 Feb 12:00  Mon 08 Feb 14:00          -     -          -  cargo completed
Total                                 8:00:00         10:42:00  USD 8,025.00

Demurrage due: USD 8,025.00

DISAGREEMENTS (new less old)

Cost is what the interval changes on the bill. Worth is the allowance's difference at the
demurrage rate, which only reaches the bill later, if the allowance runs out.

Volos, arrived 2027-02-05, allowed 8:00 (Europe/Athens time)
From              To                Allowance  Worth  Demurrage        Cost  Old counter | new counter
Fri 05 Feb 17:00  Sat 06 Feb 08:00          -   0.00  -15:00:00  -11,250.00  on demurrage, time counts | on demurrage, weekend
Sat 06 Feb 11:00  Sat 06 Feb 11:30          -   0.00   -0:30:00     -375.00  on demurrage, time counts | on demurrage, weekend + shifting + overtime
Sat 06 Feb 11:30  Sat 06 Feb 12:00          -   0.00   -0:18:00     -225.00  on demurrage, less 2/5 breakdown | on demurrage, weekend + shifting + breakdown at hatches 2 3 + overtime
Sat 06 Feb 16:00  Sun 07 Feb 00:00          -   0.00   -8:00:00   -6,000.00  on demurrage, time counts | on demurrage, weekend
Mon 08 Feb 00:00  Mon 08 Feb 08:00          -   0.00   -8:00:00   -6,000.00  on demurrage, time counts | on demurrage, weekend
Mon 08 Feb 10:00  Mon 08 Feb 10:30          -   0.00   -0:30:00     -375.00  on demurrage, time counts | on demurrage, shifting + rain (not excepted)

Old counter's bill      USD 32,250.00
Cost of disagreements  USD -24,225.00
New counter's bill       USD 8,025.00
