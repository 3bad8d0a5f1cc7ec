port,time,event,hatches
Volos,2027-02-01 06:00,arrived,
Volos,2027-02-01 06:00,notice tendered,
Volos,2027-02-01 06:00,work started,
Volos,2027-02-01 22:00,cargo completed,
Volos,2027-02-01 23:00,sailed,
Ravenna,2027-02-08 06:00,arrived,
Ravenna,2027-02-08 10:00,notice tendered,
Ravenna,2027-02-08 11:00,work started,
Ravenna,2027-02-08 17:00,strike began,1
Ravenna,2027-02-08 22:00,cargo completed,
Ravenna,2027-02-08 22:00,strike ended,1
Ravenna,2027-02-08 23:00,sailed,
