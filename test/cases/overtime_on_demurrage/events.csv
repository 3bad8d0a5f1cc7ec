port,time,event,hatches
Limassol,2027-03-26 08:00,arrived,
Limassol,2027-03-26 08:00,notice tendered,
Limassol,2027-03-26 08:00,work started,
Limassol,2027-03-27 07:00,overtime began,1 2 5
Limassol,2027-03-27 12:00,overtime ended,5 2 1
Limassol,2027-03-28 10:00,cargo completed,
Limassol,2027-03-28 11:00,sailed,
