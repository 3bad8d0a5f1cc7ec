MV Kalliopi: 5 hatches, demurrage USD 18,000.00 a day
Time that a port leaves unused passes to the next.

OLD COUNTER

Volos, arrived 2027-02-01, allowed 48:00 (Europe/Athens time)
From              To                Allowance  Left  Demurrage  Remarks
Mon 01 Feb 06:00  Wed 03 Feb 06:00   48:00:00     -          -  time counts
Wed 03 Feb 06:00  Thu 04 Feb 12:00          -     -   30:00:00  time counts
Thu 04 Feb 12:00  Fri 05 Feb 08:00          -     -          -  cargo completed
Total                                48:00:00         30:00:00  USD 22,500.00

Demurrage due: USD 22,500.00

NEW COUNTER

Volos, arrived 2027-02-01, allowed 48:00 (Europe/Athens time)
From              To                Allowance  Left  Demurrage  Remarks
Mon 01 Feb 06:00  Wed 03 Feb 06:00   48:00:00     -          -  time counts
Wed 03 Feb 06:00  Thu 04 Feb 06:00          -     -   24:00:00  time counts
Thu 04 Feb 06:00  Thu 04 Feb 08:30          -     -    2:30:00  shifting (not excepted)
Thu 04 Feb 08:30  Thu 04 Feb 12:00          -     -    3:30:00  time counts
Thu 04 Feb 12:00  Fri 05 Feb 08:00          -     -          -  cargo completed
Total                                48:00:00         30:00:00  USD 22,500.00

Demurrage due: USD 22,500.00

DISAGREEMENTS (new less old)

Cost is what the interval changes on the bill. Worth is the allowance's difference at the
demurrage rate, which only reaches the bill later, if the allowance runs out.

Volos, arrived 2027-02-01, allowed 48:00 (Europe/Athens time)
The counters agree.

Old counter's bill     USD 22,500.00
Cost of disagreements       USD 0.00
New counter's bill     USD 22,500.00
