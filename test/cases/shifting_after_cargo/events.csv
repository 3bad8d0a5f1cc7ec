port,time,event,hatches
Volos,2027-02-01 06:00,arrived,
Volos,2027-02-01 06:00,notice tendered,
Volos,2027-02-02 06:00,shifting began,
Volos,2027-02-02 08:00,shifting ended,
Volos,2027-02-02 09:00,work started,
Volos,2027-02-02 18:00,cargo completed,
Volos,2027-02-02 19:00,shifting began,
Volos,2027-02-02 20:00,shifting ended,
Volos,2027-02-02 23:00,sailed,
Ravenna,2027-02-08 06:00,arrived,
Ravenna,2027-02-08 06:00,notice tendered,
Ravenna,2027-02-08 12:00,work started,
Ravenna,2027-02-10 14:00,cargo completed,
Ravenna,2027-02-10 16:00,sailed,
