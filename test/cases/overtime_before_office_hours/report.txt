MV Kalliopi: 5 hatches, demurrage USD 18,000.00 a day
Time that a port leaves unused passes to the next.

OLD COUNTER

Volos, arrived 2027-02-05, allowed 6:00 (Europe/Athens time)
From              To                Allowance     Left  Demurrage  Remarks
Fri 05 Feb 18:00  Sat 06 Feb 01:00          -  6:00:00          -  notice
Sat 06 Feb 01:00  Sat 06 Feb 07:00    6:00:00        -          -  time counts
Sat 06 Feb 07:00  Sun 07 Feb 18:00          -        -   35:00:00  time counts
Sun 07 Feb 18:00  Sun 07 Feb 20:00          -        -          -  cargo completed
Total                                 6:00:00            35:00:00  USD 26,250.00

Demurrage due: USD 26,250.00

NEW COUNTER

Volos, arrived 2027-02-05, allowed 6:00 (Europe/Athens time)
From              To                Allowance     Left  Demurrage  Remarks
Fri 05 Feb 18:00  Fri 05 Feb 19:00          -  6:00:00          -  awaiting notice + weekend
Fri 05 Feb 19:00  Sat 06 Feb 08:00          -  6:00:00          -  awaiting office hours + weekend
Sat 06 Feb 08:00  Sat 06 Feb 14:00    6:00:00        -          -  weekend + overtime
Sat 06 Feb 14:00  Sat 06 Feb 16:00          -        -    2:00:00  weekend (not excepted) + overtime
Sat 06 Feb 16:00  Sun 07 Feb 18:00          -        -   26:00:00  weekend (not excepted)
Sun 07 Feb 18:00  Sun 07 Feb 20:00          -        -          -  cargo completed
Total                                 6:00:00            28:00:00  USD 21,000.00

Demurrage due: USD 21,000.00

DISAGREEMENTS (new less old)

Cost is what the interval changes on the bill. Worth is the allowance's difference at the
demurrage rate, which only reaches the bill later, if the allowance runs out.

Volos, arrived 2027-02-05, allowed 6:00 (Europe/Athens time)
From              To                Allowance      Worth  Demurrage       Cost  Old counter | new counter
Sat 06 Feb 01:00  Sat 06 Feb 07:00   -6:00:00  -4,500.00          -       0.00  time counts | awaiting office hours + weekend
Sat 06 Feb 07:00  Sat 06 Feb 08:00          -       0.00   -1:00:00    -750.00  on demurrage, time counts | awaiting office hours + weekend
Sat 06 Feb 08:00  Sat 06 Feb 14:00    6:00:00   4,500.00   -6:00:00  -4,500.00  on demurrage, time counts | weekend + overtime

Old counter's bill     USD 26,250.00
Cost of disagreements  USD -5,250.00
New counter's bill     USD 21,000.00
