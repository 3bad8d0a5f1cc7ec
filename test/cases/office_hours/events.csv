port,time,event,hatches
Ravenna,2027-10-01 15:00,arrived,
Ravenna,2027-10-01 17:00,notice tendered,
Ravenna,2027-10-04 00:00,holiday began,
Ravenna,2027-10-05 00:00,holiday ended,
Ravenna,2027-10-05 10:00,work started,
Ravenna,2027-10-06 20:00,cargo completed,
Ravenna,2027-10-06 22:00,sailed,
