MV Kalliopi: 7 hatches, demurrage USD 12,345.67 a day
Time that a port leaves unused passes to the next.

OLD COUNTER

Volos, arrived 2027-02-01, allowed 1:01 (Europe/Athens time)
From              To                Allowance     Left  Demurrage  Remarks
Mon 01 Feb 06:00  Mon 01 Feb 07:25    1:00:43  0:00:17          -  less 2/7 rain
Mon 01 Feb 07:25  Mon 01 Feb 07:26    0:00:17        -    0:00:26  less 2/7 rain
Mon 01 Feb 07:26  Mon 01 Feb 10:00          -        -    2:34:00  time counts
Mon 01 Feb 10:00  Mon 01 Feb 14:00          -        -    3:25:43  less 1/7 breakdown
Mon 01 Feb 14:00  Mon 01 Feb 18:00          -        -    4:00:00  time counts
Total                                 1:01:00            10:00:09  USD 5,145.25

Demurrage due: USD 5,145.25

NEW COUNTER

Volos, arrived 2027-02-01, allowed 1:01 (Europe/Athens time)
From              To                Allowance     Left  Demurrage  Remarks
Mon 01 Feb 06:00  Mon 01 Feb 07:25    1:00:43  0:00:17          -  rain at hatches 1 2: 5/7 counts
Mon 01 Feb 07:25  Mon 01 Feb 07:26    0:00:17        -    0:00:26  rain at hatches 1 2: 5/7 counts
Mon 01 Feb 07:26  Mon 01 Feb 09:00          -        -    1:34:00  rain at hatches 1 2 (not excepted)
Mon 01 Feb 09:00  Mon 01 Feb 10:00          -        -    1:00:00  time counts
Mon 01 Feb 10:00  Mon 01 Feb 12:00          -        -    1:42:51  breakdown at hatch 1: 6/7 counts
Mon 01 Feb 12:00  Mon 01 Feb 14:00          -        -    1:25:43  breakdown at hatch 1 + breakdown at hatch 2: 5/7 counts
Mon 01 Feb 14:00  Mon 01 Feb 16:30          -        -    2:08:34  breakdown at hatch 2: 6/7 counts
Mon 01 Feb 16:30  Mon 01 Feb 18:00          -        -    1:30:00  time counts
Total                                 1:01:00             9:21:34  USD 4,814.57

Demurrage due: USD 4,814.57

DISAGREEMENTS (new less old)

Cost is what the interval changes on the bill. Worth is the allowance's difference at the
demurrage rate, which only reaches the bill later, if the allowance runs out.

Volos, arrived 2027-02-01, allowed 1:01 (Europe/Athens time)
From              To                Allowance  Worth  Demurrage     Cost  Old counter | new counter
Mon 01 Feb 12:00  Mon 01 Feb 14:00          -   0.00   -0:17:09  -146.97  on demurrage, less 1/7 breakdown | on demurrage, breakdown at hatch 1 + breakdown at hatch 2: 5/7 counts
Mon 01 Feb 14:00  Mon 01 Feb 16:30          -   0.00   -0:21:26  -183.72  on demurrage, time counts | on demurrage, breakdown at hatch 2: 6/7 counts

Old counter's bill     USD 5,145.25
Cost of disagreements   USD -330.69
Rounding                   USD 0.01
New counter's bill     USD 4,814.57
