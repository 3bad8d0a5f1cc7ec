port,time,event,hatches
Brake,2027-05-07 05:00,arrived,
Brake,2027-05-07 05:00,notice tendered,
Brake,2027-05-07 08:00,work started,
Brake,2027-05-07 14:00,cargo completed,
Brake,2027-05-07 15:00,sailed,
Volos,2027-12-24 08:00,arrived,
Volos,2027-12-24 08:00,notice tendered,
Volos,2027-12-24 08:00,work started,
Volos,2027-12-27 16:00,cargo completed,
Volos,2027-12-27 17:00,sailed,
