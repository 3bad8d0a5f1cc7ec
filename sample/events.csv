port,time,event,hatches
Volos,2026-04-08 06:00,arrived,
Volos,2026-04-08 08:00,notice tendered,
Volos,2026-04-08 13:00,work started,
Volos,2026-04-09 07:00,breakdown began,2 3
Volos,2026-04-09 10:00,rain began,
Volos,2026-04-09 12:00,rain ended,
Volos,2026-04-09 17:00,breakdown ended,2 3
Volos,2026-04-10 09:00,rain began,
Volos,2026-04-10 17:00,rain ended,
Volos,2026-04-11 11:00,cargo completed,
Volos,2026-04-11 15:00,sailed,
Ravenna,2026-04-15 05:00,arrived,
Ravenna,2026-04-15 05:00,notice tendered,
Ravenna,2026-04-15 14:00,work started,
Ravenna,2026-04-17 09:00,rain began,
Ravenna,2026-04-17 11:00,breakdown began,4
Ravenna,2026-04-17 13:00,rain ended,
Ravenna,2026-04-17 18:00,breakdown ended,4
Ravenna,2026-04-18 10:00,cargo completed,
Ravenna,2026-04-18 12:30,sailed,
