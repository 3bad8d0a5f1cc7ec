port,time,event,hatches
Ravenna,2027-02-01 05:00,arrived,
Ravenna,2027-02-01 06:00,notice tendered,
Ravenna,2027-02-01 07:00,shifting began,
Ravenna,2027-02-01 09:00,shifting ended,
Ravenna,2027-02-01 13:00,shifting began,
Ravenna,2027-02-01 15:30,shifting ended,
Ravenna,2027-02-01 16:00,work started,
Ravenna,2027-02-02 20:00,cargo completed,
Ravenna,2027-02-02 22:00,sailed,
