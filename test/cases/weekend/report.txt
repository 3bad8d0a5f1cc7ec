MV Kalliopi: 5 hatches, demurrage USD 18,000.00 a day
Time that a port leaves unused passes to the next.

OLD COUNTER

Volos, arrived 2027-02-04, allowed 48:00 (Europe/Athens time)
From              To                Allowance      Left  Demurrage  Remarks
Thu 04 Feb 06:00  Thu 04 Feb 14:00          -  48:00:00          -  notice
Thu 04 Feb 14:00  Sat 06 Feb 14:00   48:00:00         -          -  time counts
Sat 06 Feb 14:00  Tue 09 Feb 11:00          -         -   69:00:00  time counts
Tue 09 Feb 11:00  Tue 09 Feb 14:00          -         -          -  cargo completed
Total                                48:00:00             69:00:00  USD 51,750.00

Demurrage due: USD 51,750.00

NEW COUNTER

Volos, arrived 2027-02-04, allowed 48:00 (Europe/Athens time)
From              To                Allowance      Left  Demurrage  Remarks
Thu 04 Feb 06:00  Thu 04 Feb 08:00          -  48:00:00          -  awaiting notice
Thu 04 Feb 08:00  Thu 04 Feb 14:00          -  48:00:00          -  notice period
Thu 04 Feb 14:00  Fri 05 Feb 17:00   27:00:00  21:00:00          -  time counts
Fri 05 Feb 17:00  Mon 08 Feb 08:00          -  21:00:00          -  weekend
Mon 08 Feb 08:00  Tue 09 Feb 05:00   21:00:00         -          -  time counts
Tue 09 Feb 05:00  Tue 09 Feb 11:00          -         -    6:00:00  time counts
Tue 09 Feb 11:00  Tue 09 Feb 14:00          -         -          -  cargo completed
Total                                48:00:00              6:00:00  USD 4,500.00

Demurrage due: USD 4,500.00

DISAGREEMENTS (new less old)

Cost is what the interval changes on the bill. Worth is the allowance's difference at the
demurrage rate, which only reaches the bill later, if the allowance runs out.

Volos, arrived 2027-02-04, allowed 48:00 (Europe/Athens time)
From              To                Allowance       Worth  Demurrage        Cost  Old counter | new counter
Fri 05 Feb 17:00  Sat 06 Feb 14:00  -21:00:00  -15,750.00          -        0.00  time counts | weekend
Sat 06 Feb 14:00  Mon 08 Feb 08:00          -        0.00  -42:00:00  -31,500.00  on demurrage, time counts | weekend
Mon 08 Feb 08:00  Tue 09 Feb 05:00   21:00:00   15,750.00  -21:00:00  -15,750.00  on demurrage, time counts | time counts

Old counter's bill      USD 51,750.00
Cost of disagreements  USD -47,250.00
New counter's bill       USD 4,500.00
