port,time,event,hatches
Volos,2027-10-30 21:00,arrived,
Volos,2027-10-30 21:00,notice tendered,
Volos,2027-10-31 03:30+03:00,work started,
Volos,2027-10-31 12:00,cargo completed,
Volos,2027-10-31 14:00,sailed,
