MV Kalliopi: 5 hatches, demurrage USD 18,000.00 a day
Time that a port leaves unused passes to the next.

OLD COUNTER

Volos, arrived 2027-02-05, allowed 24:00 (Europe/Athens time)
From              To                Allowance  Left  Demurrage  Remarks
Fri 05 Feb 08:00  Sat 06 Feb 08:00   24:00:00     -          -  time counts
Sat 06 Feb 08:00  Mon 08 Feb 20:00          -     -   60:00:00  time counts
Mon 08 Feb 20:00  Mon 08 Feb 22:00          -     -          -  cargo completed
Total                                24:00:00         60:00:00  USD 45,000.00

Demurrage due: USD 45,000.00

NEW COUNTER

Volos, arrived 2027-02-05, allowed 24:00 (Europe/Athens time)
From              To                Allowance      Left  Demurrage  Remarks
Fri 05 Feb 08:00  Fri 05 Feb 17:00    9:00:00  15:00:00          -  time counts
Fri 05 Feb 17:00  Sat 06 Feb 08:00          -  15:00:00          -  weekend
Sat 06 Feb 08:00  Sat 06 Feb 11:00    3:00:00  12:00:00          -  weekend + overtime
Sat 06 Feb 11:00  Sat 06 Feb 12:00          -  12:00:00          -  weekend + shifting + overtime
Sat 06 Feb 12:00  Sat 06 Feb 16:00    4:00:00   8:00:00          -  weekend + overtime
Sat 06 Feb 16:00  Mon 08 Feb 08:00          -   8:00:00          -  weekend
Mon 08 Feb 08:00  Mon 08 Feb 16:00    8:00:00         -          -  time counts
Mon 08 Feb 16:00  Mon 08 Feb 20:00          -         -    4:00:00  time counts
Mon 08 Feb 20:00  Mon 08 Feb 22:00          -         -          -  cargo completed
Total                                24:00:00              4:00:00  USD 3,000.00

Demurrage due: USD 3,000.00

DISAGREEMENTS (new less old)

Cost is what the interval changes on the bill. Worth is the allowance's difference at the
demurrage rate, which only reaches the bill later, if the allowance runs out.

Volos, arrived 2027-02-05, allowed 24:00 (Europe/Athens time)
From              To                Allowance       Worth  Demurrage        Cost  Old counter | new counter
Fri 05 Feb 17:00  Sat 06 Feb 08:00  -15:00:00  -11,250.00          -        0.00  time counts | weekend
Sat 06 Feb 08:00  Sat 06 Feb 11:00    3:00:00    2,250.00   -3:00:00   -2,250.00  on demurrage, time counts | weekend + overtime
Sat 06 Feb 11:00  Sat 06 Feb 12:00          -        0.00   -1:00:00     -750.00  on demurrage, time counts | weekend + shifting + overtime
Sat 06 Feb 12:00  Sat 06 Feb 16:00    4:00:00    3,000.00   -4:00:00   -3,000.00  on demurrage, time counts | weekend + overtime
Sat 06 Feb 16:00  Mon 08 Feb 08:00          -        0.00  -40:00:00  -30,000.00  on demurrage, time counts | weekend
Mon 08 Feb 08:00  Mon 08 Feb 16:00    8:00:00    6,000.00   -8:00:00   -6,000.00  on demurrage, time counts | time counts

Old counter's bill      USD 45,000.00
Cost of disagreements  USD -42,000.00
New counter's bill       USD 3,000.00
