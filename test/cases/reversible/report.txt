MV Kalliopi: 5 hatches, demurrage USD 18,000.00 a day
The ports' allowances are added together, and used in order.

OLD COUNTER

Volos, arrived 2027-02-01, allowed 24:00 (Europe/Athens time)
From              To                Allowance      Left  Demurrage  Remarks
Mon 01 Feb 06:00  Tue 02 Feb 10:00   28:00:00  44:00:00          -  time counts
Tue 02 Feb 10:00  Tue 02 Feb 12:00          -  44:00:00          -  less rain
Tue 02 Feb 12:00  Tue 02 Feb 18:00    6:00:00  38:00:00          -  time counts
Tue 02 Feb 18:00  Tue 02 Feb 20:00          -  38:00:00          -  cargo completed
Total                                34:00:00                    -  USD 0.00

Ravenna, arrived 2027-02-08, allowed 48:00 (Europe/Rome time)
From              To                Allowance  Left  Demurrage  Remarks
Mon 08 Feb 06:00  Tue 09 Feb 20:00   38:00:00     -          -  time counts
Tue 09 Feb 20:00  Wed 10 Feb 02:00          -     -    6:00:00  time counts
Wed 10 Feb 02:00  Wed 10 Feb 04:00          -     -          -  cargo completed
Total                                38:00:00          6:00:00  USD 4,500.00

Demurrage due: USD 4,500.00

NEW COUNTER

Volos, arrived 2027-02-01, allowed 24:00 (Europe/Athens time)
From              To                Allowance      Left  Demurrage  Remarks
Mon 01 Feb 06:00  Tue 02 Feb 10:00   28:00:00  44:00:00          -  time counts
Tue 02 Feb 10:00  Tue 02 Feb 12:00          -  44:00:00          -  rain
Tue 02 Feb 12:00  Tue 02 Feb 18:00    6:00:00  38:00:00          -  time counts
Tue 02 Feb 18:00  Tue 02 Feb 20:00          -  38:00:00          -  cargo completed
Total                                34:00:00                    -  USD 0.00

Ravenna, arrived 2027-02-08, allowed 48:00 (Europe/Rome time)
From              To                Allowance  Left  Demurrage  Remarks
Mon 08 Feb 06:00  Tue 09 Feb 20:00   38:00:00     -          -  time counts
Tue 09 Feb 20:00  Wed 10 Feb 02:00          -     -    6:00:00  time counts
Wed 10 Feb 02:00  Wed 10 Feb 04:00          -     -          -  cargo completed
Total                                38:00:00          6:00:00  USD 4,500.00

Demurrage due: USD 4,500.00

DISAGREEMENTS (new less old)

Cost is what the interval changes on the bill. Worth is the allowance's difference at the
demurrage rate, which only reaches the bill later, if the allowance runs out.

Volos, arrived 2027-02-01, allowed 24:00 (Europe/Athens time)
The counters agree.

Ravenna, arrived 2027-02-08, allowed 48:00 (Europe/Rome time)
The counters agree.

Old counter's bill     USD 4,500.00
Cost of disagreements      USD 0.00
New counter's bill     USD 4,500.00
