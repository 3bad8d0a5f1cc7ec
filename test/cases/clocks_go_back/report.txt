MV Kalliopi: 5 hatches, demurrage USD 18,000.00 a day
Time that a port leaves unused passes to the next.

OLD COUNTER

Volos, arrived 2027-10-30, allowed 0:00 (Europe/Athens time)
From                    To                      Allowance  Left  Demurrage  Remarks
Sat 30 Oct 21:00        Sun 31 Oct 03:00+02:00          -     -          -  notice
Sun 31 Oct 03:00+02:00  Sun 31 Oct 12:00                -     -    9:00:00  time counts
Sun 31 Oct 12:00        Sun 31 Oct 14:00                -     -          -  cargo completed
Total                                                   -          9:00:00  USD 6,750.00

Demurrage due: USD 6,750.00

NEW COUNTER

Volos, arrived 2027-10-30, allowed 0:00 (Europe/Athens time)
From                    To                      Allowance  Left  Demurrage  Remarks
Sat 30 Oct 21:00        Sun 31 Oct 00:00                -     -          -  notice period
Sun 31 Oct 00:00        Sun 31 Oct 03:00+02:00          -     -          -  notice period + Sunday (not excepted)
Sun 31 Oct 03:00+02:00  Sun 31 Oct 12:00                -     -    9:00:00  Sunday (not excepted)
Sun 31 Oct 12:00        Sun 31 Oct 14:00                -     -          -  cargo completed
Total                                                   -          9:00:00  USD 6,750.00

Demurrage due: USD 6,750.00

DISAGREEMENTS (new less old)

Cost is what the interval changes on the bill. Worth is the allowance's difference at the
demurrage rate, which only reaches the bill later, if the allowance runs out.

Volos, arrived 2027-10-30, allowed 0:00 (Europe/Athens time)
The counters agree.

Old counter's bill     USD 6,750.00
Cost of disagreements      USD 0.00
New counter's bill     USD 6,750.00
