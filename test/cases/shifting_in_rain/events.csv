port,time,event,hatches
Volos,2027-02-01 06:00,arrived,
Volos,2027-02-01 06:00,notice tendered,
Volos,2027-02-02 09:00,work started,
Volos,2027-02-02 10:00,rain began,
Volos,2027-02-02 11:00,shifting began,
Volos,2027-02-02 12:00,rain ended,
Volos,2027-02-02 13:00,breakdown began,2 3
Volos,2027-02-02 14:00,shifting ended,
Volos,2027-02-02 17:00,breakdown ended,3 2
Volos,2027-02-04 12:00,cargo completed,
Volos,2027-02-04 15:00,sailed,
