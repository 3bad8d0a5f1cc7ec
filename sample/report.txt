MV Kalliopi: 5 hatches, demurrage USD 18,000.00 a day
Time that a port leaves unused passes to the next.

OLD COUNTER

Volos, arrived 2026-04-08, allowed 48:00 (Europe/Athens time)
From              To                Allowance      Left  Demurrage  Remarks
Wed 08 Apr 06:00  Wed 08 Apr 13:00          -  48:00:00          -  notice
Wed 08 Apr 13:00  Thu 09 Apr 07:00   18:00:00  30:00:00          -  time counts
Thu 09 Apr 07:00  Thu 09 Apr 10:00    1:48:00  28:12:00          -  less 2/5 breakdown
Thu 09 Apr 10:00  Thu 09 Apr 12:00          -  28:12:00          -  less rain
Thu 09 Apr 12:00  Fri 10 Apr 00:00   12:00:00  16:12:00          -  time counts
Fri 10 Apr 00:00  Fri 10 Apr 09:00          -  16:12:00          -  less Good Friday
Fri 10 Apr 09:00  Fri 10 Apr 17:00   -8:00:00  24:12:00          -  less Good Friday, less rain
Fri 10 Apr 17:00  Sat 11 Apr 00:00          -  24:12:00          -  less Good Friday
Sat 11 Apr 00:00  Sat 11 Apr 11:00   11:00:00  13:12:00          -  time counts
Sat 11 Apr 11:00  Sat 11 Apr 15:00          -  13:12:00          -  cargo completed
Total                                34:48:00                    -  USD 0.00

Ravenna, arrived 2026-04-15, allowed 24:00 (Europe/Rome time)
From              To                Allowance      Left  Demurrage  Remarks
Wed 15 Apr 05:00  Wed 15 Apr 11:00          -  37:12:00          -  notice
Wed 15 Apr 11:00  Fri 17 Apr 00:12   37:12:00         -          -  time counts
Fri 17 Apr 00:12  Fri 17 Apr 11:00          -         -   10:48:00  time counts
Fri 17 Apr 11:00  Fri 17 Apr 13:00          -         -    1:36:00  less 1/5 breakdown
Fri 17 Apr 13:00  Sat 18 Apr 10:00          -         -   21:00:00  time counts
Sat 18 Apr 10:00  Sat 18 Apr 12:30          -         -          -  cargo completed
Total                                37:12:00             33:24:00  USD 25,050.00

Demurrage due: USD 25,050.00

NEW COUNTER

Volos, arrived 2026-04-08, allowed 48:00 (Europe/Athens time)
From              To                Allowance      Left  Demurrage  Remarks
Wed 08 Apr 06:00  Wed 08 Apr 08:00          -  48:00:00          -  awaiting notice
Wed 08 Apr 08:00  Wed 08 Apr 13:00          -  48:00:00          -  notice period
Wed 08 Apr 13:00  Thu 09 Apr 07:00   18:00:00  30:00:00          -  time counts
Thu 09 Apr 07:00  Thu 09 Apr 10:00    1:48:00  28:12:00          -  breakdown at hatches 2 3: 3/5 counts
Thu 09 Apr 10:00  Thu 09 Apr 12:00          -  28:12:00          -  rain + breakdown at hatches 2 3
Thu 09 Apr 12:00  Thu 09 Apr 17:00    3:00:00  25:12:00          -  breakdown at hatches 2 3: 3/5 counts
Thu 09 Apr 17:00  Fri 10 Apr 00:00    7:00:00  18:12:00          -  time counts
Fri 10 Apr 00:00  Fri 10 Apr 09:00          -  18:12:00          -  Good Friday
Fri 10 Apr 09:00  Fri 10 Apr 17:00          -  18:12:00          -  Good Friday + rain
Fri 10 Apr 17:00  Sat 11 Apr 00:00          -  18:12:00          -  Good Friday
Sat 11 Apr 00:00  Sat 11 Apr 11:00   11:00:00   7:12:00          -  time counts
Sat 11 Apr 11:00  Sat 11 Apr 15:00          -   7:12:00          -  cargo completed
Total                                40:48:00                    -  USD 0.00

Ravenna, arrived 2026-04-15, allowed 24:00 (Europe/Rome time)
From              To                Allowance      Left  Demurrage  Remarks
Wed 15 Apr 05:00  Wed 15 Apr 11:00          -  31:12:00          -  notice period
Wed 15 Apr 11:00  Thu 16 Apr 18:12   31:12:00         -          -  time counts
Thu 16 Apr 18:12  Fri 17 Apr 09:00          -         -   14:48:00  time counts
Fri 17 Apr 09:00  Fri 17 Apr 11:00          -         -    2:00:00  rain (not excepted)
Fri 17 Apr 11:00  Fri 17 Apr 13:00          -         -    1:36:00  rain (not excepted) + breakdown at hatch 4: 4/5 counts
Fri 17 Apr 13:00  Fri 17 Apr 18:00          -         -    4:00:00  breakdown at hatch 4: 4/5 counts
Fri 17 Apr 18:00  Sat 18 Apr 10:00          -         -   16:00:00  time counts
Sat 18 Apr 10:00  Sat 18 Apr 12:30          -         -          -  cargo completed
Total                                31:12:00             38:24:00  USD 28,800.00

Demurrage due: USD 28,800.00

DISAGREEMENTS (new less old)

Cost is what the interval changes on the bill. Worth is the allowance's difference at the
demurrage rate, which only reaches the bill later, if the allowance runs out.

Volos, arrived 2026-04-08, allowed 48:00 (Europe/Athens time)
From              To                Allowance      Worth  Demurrage  Cost  Old counter | new counter
Thu 09 Apr 12:00  Thu 09 Apr 17:00   -2:00:00  -1,500.00          -  0.00  time counts | breakdown at hatches 2 3: 3/5 counts
Fri 10 Apr 09:00  Fri 10 Apr 17:00    8:00:00   6,000.00          -  0.00  less Good Friday, less rain | Good Friday + rain

Ravenna, arrived 2026-04-15, allowed 24:00 (Europe/Rome time)
From              To                Allowance      Worth  Demurrage      Cost  Old counter | new counter
Thu 16 Apr 18:12  Fri 17 Apr 00:12   -6:00:00  -4,500.00    6:00:00  4,500.00  time counts | on demurrage, time counts
Fri 17 Apr 13:00  Fri 17 Apr 18:00          -       0.00   -1:00:00   -750.00  on demurrage, time counts | on demurrage, breakdown at hatch 4: 4/5 counts

Old counter's bill     USD 25,050.00
Cost of disagreements   USD 3,750.00
New counter's bill     USD 28,800.00
