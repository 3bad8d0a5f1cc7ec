port,time,event,hatches
Volos,2027-02-05 18:00,arrived,
Volos,2027-02-05 19:00,notice tendered,
Volos,2027-02-06 08:00,work started,
Volos,2027-02-06 08:00,overtime began,
Volos,2027-02-06 16:00,overtime ended,
Volos,2027-02-07 18:00,cargo completed,
Volos,2027-02-07 20:00,sailed,
