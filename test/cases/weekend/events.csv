port,time,event,hatches
Volos,2027-02-04 06:00,arrived,
Volos,2027-02-04 08:00,notice tendered,
Volos,2027-02-04 14:00,work started,
Volos,2027-02-09 11:00,cargo completed,
Volos,2027-02-09 14:00,sailed,
