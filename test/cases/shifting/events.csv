port,time,event,hatches
Volos,2027-02-01 06:00,arrived,
Volos,2027-02-01 06:00,notice tendered,
Volos,2027-02-02 06:00,shifting began,
Volos,2027-02-02 08:30,shifting ended,
Volos,2027-02-02 09:00,work started,
Volos,2027-02-04 12:00,cargo completed,
Volos,2027-02-04 15:00,sailed,
