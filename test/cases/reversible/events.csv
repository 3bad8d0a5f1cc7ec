port,time,event,hatches
Volos,2027-02-01 06:00,arrived,
Volos,2027-02-01 06:00,notice tendered,
Volos,2027-02-01 06:00,work started,
Volos,2027-02-02 10:00,rain began,
Volos,2027-02-02 12:00,rain ended,
Volos,2027-02-02 18:00,cargo completed,
Volos,2027-02-02 20:00,sailed,
Ravenna,2027-02-08 06:00,arrived,
Ravenna,2027-02-08 06:00,notice tendered,
Ravenna,2027-02-08 06:00,work started,
Ravenna,2027-02-10 02:00,cargo completed,
Ravenna,2027-02-10 04:00,sailed,
