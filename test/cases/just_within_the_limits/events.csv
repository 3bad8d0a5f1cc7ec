port,time,event,hatches
Volos,2027-02-01 06:00Z,arrived,
Volos,2027-02-01 06:00+00:00,notice tendered,
Volos,2027-02-01 08:00+02:00,work started,
Volos,2027-02-05 12:00,cargo completed,
Volos,2027-02-05 14:00,sailed,
Santos,2027-02-22 06:00,arrived,
Santos,2027-02-22 06:00,notice tendered,
Santos,2027-02-22 06:00,work started,
Santos,2027-02-23 12:00-03:00,cargo completed,
Santos,2027-02-23 14:00,sailed,
