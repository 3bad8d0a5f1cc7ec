MV Kalliopi: 5 hatches, demurrage USD 18,000.00 a day
Time that a port leaves unused passes to the next.

OLD COUNTER

Ravenna, arrived 2027-10-01, allowed 24:00 (Europe/Rome time)
From              To                Allowance      Left  Demurrage  Remarks
Fri 01 Oct 15:00  Fri 01 Oct 23:00          -  24:00:00          -  notice
Fri 01 Oct 23:00  Sat 02 Oct 23:00   24:00:00         -          -  time counts
Sat 02 Oct 23:00  Wed 06 Oct 20:00          -         -   93:00:00  time counts
Wed 06 Oct 20:00  Wed 06 Oct 22:00          -         -          -  cargo completed
Total                                24:00:00             93:00:00  USD 69,750.00

Demurrage due: USD 69,750.00

NEW COUNTER

Ravenna, arrived 2027-10-01, allowed 24:00 (Europe/Rome time)
From              To                Allowance      Left  Demurrage  Remarks
Fri 01 Oct 15:00  Fri 01 Oct 17:00          -  24:00:00          -  awaiting notice
Fri 01 Oct 17:00  Sat 02 Oct 00:00          -  24:00:00          -  awaiting office hours
Sat 02 Oct 00:00  Mon 04 Oct 00:00          -  24:00:00          -  awaiting office hours + weekend (not excepted)
Mon 04 Oct 00:00  Tue 05 Oct 00:00          -  24:00:00          -  awaiting office hours + holiday (not excepted)
Tue 05 Oct 00:00  Tue 05 Oct 08:00          -  24:00:00          -  awaiting office hours
Tue 05 Oct 08:00  Tue 05 Oct 14:00          -  24:00:00          -  notice period
Tue 05 Oct 14:00  Wed 06 Oct 14:00   24:00:00         -          -  time counts
Wed 06 Oct 14:00  Wed 06 Oct 20:00          -         -    6:00:00  time counts
Wed 06 Oct 20:00  Wed 06 Oct 22:00          -         -          -  cargo completed
Total                                24:00:00              6:00:00  USD 4,500.00

Demurrage due: USD 4,500.00

DISAGREEMENTS (new less old)

Cost is what the interval changes on the bill. Worth is the allowance's difference at the
demurrage rate, which only reaches the bill later, if the allowance runs out.

Ravenna, arrived 2027-10-01, allowed 24:00 (Europe/Rome time)
From              To                Allowance       Worth  Demurrage        Cost  Old counter | new counter
Fri 01 Oct 23:00  Sat 02 Oct 00:00   -1:00:00     -750.00          -        0.00  time counts | awaiting office hours
Sat 02 Oct 00:00  Sat 02 Oct 23:00  -23:00:00  -17,250.00          -        0.00  time counts | awaiting office hours + weekend (not excepted)
Sat 02 Oct 23:00  Mon 04 Oct 00:00          -        0.00  -25:00:00  -18,750.00  on demurrage, time counts | awaiting office hours + weekend (not excepted)
Mon 04 Oct 00:00  Tue 05 Oct 00:00          -        0.00  -24:00:00  -18,000.00  on demurrage, time counts | awaiting office hours + holiday (not excepted)
Tue 05 Oct 00:00  Tue 05 Oct 08:00          -        0.00   -8:00:00   -6,000.00  on demurrage, time counts | awaiting office hours
Tue 05 Oct 08:00  Tue 05 Oct 14:00          -        0.00   -6:00:00   -4,500.00  on demurrage, time counts | notice period
Tue 05 Oct 14:00  Wed 06 Oct 14:00   24:00:00   18,000.00  -24:00:00  -18,000.00  on demurrage, time counts | time counts

Old counter's bill      USD 69,750.00
Cost of disagreements  USD -65,250.00
New counter's bill       USD 4,500.00
