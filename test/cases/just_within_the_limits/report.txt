MV Kalliopi: 5 hatches, demurrage USD 18,000.00 a day
Time that a port leaves unused passes to the next.

OLD COUNTER

Volos, arrived 2027-02-01, allowed 48:00 (Europe/Athens time)
From              To                Allowance  Left  Demurrage  Remarks
Mon 01 Feb 08:00  Wed 03 Feb 08:00   48:00:00     -          -  time counts
Wed 03 Feb 08:00  Fri 05 Feb 12:00          -     -   52:00:00  time counts
Fri 05 Feb 12:00  Fri 05 Feb 14:00          -     -          -  cargo completed
Total                                48:00:00         52:00:00  USD 39,000.00

Santos, arrived 2027-02-22, allowed 24:00 (America/Sao_Paulo time)
From              To                Allowance  Left  Demurrage  Remarks
Mon 22 Feb 06:00  Tue 23 Feb 06:00   24:00:00     -          -  time counts
Tue 23 Feb 06:00  Tue 23 Feb 12:00          -     -    6:00:00  time counts
Tue 23 Feb 12:00  Tue 23 Feb 14:00          -     -          -  cargo completed
Total                                24:00:00          6:00:00  USD 4,500.00

Demurrage due: USD 43,500.00

NEW COUNTER

Volos, arrived 2027-02-01, allowed 48:00 (Europe/Athens time)
From              To                Allowance  Left  Demurrage  Remarks
Mon 01 Feb 08:00  Wed 03 Feb 08:00   48:00:00     -          -  time counts
Wed 03 Feb 08:00  Thu 04 Feb 08:01          -     -   24:01:00  time counts
Thu 04 Feb 08:01  Fri 05 Feb 12:00          -     -          -  weekend
Fri 05 Feb 12:00  Fri 05 Feb 14:00          -     -          -  cargo completed
Total                                48:00:00         24:01:00  USD 18,012.50

Santos, arrived 2027-02-22, allowed 24:00 (America/Sao_Paulo time)
From              To                Allowance  Left  Demurrage  Remarks
Mon 22 Feb 06:00  Tue 23 Feb 06:00   24:00:00     -          -  time counts
Tue 23 Feb 06:00  Tue 23 Feb 12:00          -     -    6:00:00  time counts
Tue 23 Feb 12:00  Tue 23 Feb 14:00          -     -          -  cargo completed
Total                                24:00:00          6:00:00  USD 4,500.00

Demurrage due: USD 22,512.50

DISAGREEMENTS (new less old)

Cost is what the interval changes on the bill. Worth is the allowance's difference at the
demurrage rate, which only reaches the bill later, if the allowance runs out.

Volos, arrived 2027-02-01, allowed 48:00 (Europe/Athens time)
From              To                Allowance  Worth  Demurrage        Cost  Old counter | new counter
Thu 04 Feb 08:01  Fri 05 Feb 12:00          -   0.00  -27:59:00  -20,987.50  on demurrage, time counts | on demurrage, weekend

Santos, arrived 2027-02-22, allowed 24:00 (America/Sao_Paulo time)
The counters agree.

Old counter's bill      USD 43,500.00
Cost of disagreements  USD -20,987.50
New counter's bill      USD 22,512.50
