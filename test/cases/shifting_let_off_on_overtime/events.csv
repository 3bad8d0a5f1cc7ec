port,time,event,hatches
Volos,2027-02-05 08:00,arrived,
Volos,2027-02-05 08:00,notice tendered,
Volos,2027-02-05 08:00,work started,
Volos,2027-02-06 08:00,overtime began,
Volos,2027-02-06 11:00,shifting began,
Volos,2027-02-06 11:30,breakdown began,2 3
Volos,2027-02-06 12:00,shifting ended,
Volos,2027-02-06 14:00,breakdown ended,3 2
Volos,2027-02-06 16:00,overtime ended,
Volos,2027-02-08 09:00,rain began,
Volos,2027-02-08 10:00,shifting began,
Volos,2027-02-08 10:30,shifting ended,
Volos,2027-02-08 11:00,rain ended,
Volos,2027-02-08 12:00,cargo completed,
Volos,2027-02-08 14:00,sailed,
