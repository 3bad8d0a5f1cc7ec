port,time,event,hatches
Volos,2027-03-23 06:00,arrived,
Volos,2027-03-23 06:00,notice tendered,
Volos,2027-03-23 06:00,work started,
Volos,2027-03-23 08:00,breakdown began,2 3
Volos,2027-03-23 10:00,rain began,
Volos,2027-03-23 12:00,rain ended,
Volos,2027-03-23 18:00,breakdown ended,3 2
Volos,2027-03-25 09:00,rain began,
Volos,2027-03-25 17:00,rain ended,
Volos,2027-03-27 12:00,cargo completed,
Volos,2027-03-27 14:00,sailed,
