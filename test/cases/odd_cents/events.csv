port,time,event,hatches
Volos,2027-02-01 06:00,arrived,
Volos,2027-02-01 06:00,notice tendered,
Volos,2027-02-01 06:00,work started,
Volos,2027-02-01 06:00,rain began,1 2
Volos,2027-02-01 09:00,rain ended,2 1
Volos,2027-02-01 10:00,breakdown began,1
Volos,2027-02-01 12:00,breakdown began,2
Volos,2027-02-01 14:00,breakdown ended,1
Volos,2027-02-01 16:30,breakdown ended,2
Volos,2027-02-01 18:00,cargo completed,
Volos,2027-02-01 18:00,sailed,
