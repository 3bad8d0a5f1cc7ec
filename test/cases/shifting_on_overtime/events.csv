port,time,event,hatches
Volos,2027-02-05 08:00,arrived,
Volos,2027-02-05 08:00,notice tendered,
Volos,2027-02-05 08:00,work started,
Volos,2027-02-06 08:00,overtime began,
Volos,2027-02-06 11:00,shifting began,
Volos,2027-02-06 12:00,shifting ended,
Volos,2027-02-06 16:00,overtime ended,
Volos,2027-02-08 20:00,cargo completed,
Volos,2027-02-08 22:00,sailed,
