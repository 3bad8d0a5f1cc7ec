port,time,event,hatches
Volos,2027-02-01 06:00,arrived,
Volos,2027-02-01 06:00,notice tendered,
Volos,2027-02-01 06:00,work started,
Volos,2027-02-04 06:00,shifting began,
Volos,2027-02-04 08:30,shifting ended,
Volos,2027-02-04 12:00,cargo completed,
Volos,2027-02-05 08:00,sailed,
