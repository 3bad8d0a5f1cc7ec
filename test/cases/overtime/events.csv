port,time,event,hatches
Volos,2027-02-04 06:00,arrived,
Volos,2027-02-04 08:00,notice tendered,
Volos,2027-02-04 14:00,work started,
Volos,2027-02-06 08:00,overtime began,1 2
Volos,2027-02-06 10:00,rain began,
Volos,2027-02-06 12:00,rain ended,
Volos,2027-02-06 12:00,breakdown began,2
Volos,2027-02-06 14:00,breakdown ended,2
Volos,2027-02-06 16:00,overtime began,2 3
Volos,2027-02-06 18:00,overtime ended,2 1
Volos,2027-02-06 20:00,overtime ended,3 2
Volos,2027-02-07 09:00,overtime began,
Volos,2027-02-07 10:36,overtime ended,
Volos,2027-02-08 12:00,cargo completed,
Volos,2027-02-08 14:00,sailed,
Ravenna,2027-02-12 14:00,arrived,
Ravenna,2027-02-12 14:00,notice tendered,
Ravenna,2027-02-13 06:00,work started,
Ravenna,2027-02-14 08:00,overtime began,
Ravenna,2027-02-14 16:00,overtime ended,
Ravenna,2027-02-15 12:00,cargo completed,
Ravenna,2027-02-15 13:00,sailed,
