household,applied,people,tenant_since,arrears,register,apartment,district,rooms,step_free,rent,min_rooms,max_rooms,needs_step_free,max_rent,districts,earliest_move
aigner,2026-01-10,4,2019-05-01,0,municipal,M1,10,2,no,480.00,4,5,no,900,,
berger,2026-02-10,2,1998-09-01,0,cooperative,C1,22,4,no,820.50,2,3,yes,700,2 20,
celik,2026-03-10,1,2015-01-01,0,municipal,M2,20,3,yes,610.00,1,2,no,500,10,
dvorak,2026-04-02,1,2004-03-01,0,municipal,M3,16,2,no,450.00,1,2,yes,520,,
eder,2026-05-19,2,2021-07-01,0,cooperative,C2,11,1,yes,390.00,2,2,no,600,15 16 17,
fuchs,2026-06-01,3,2012-10-01,240.00,municipal,M4,21,2,no,505.00,3,4,no,850,,
gruber,2026-07-06,3,2016-02-01,0,municipal,M5,5,2,no,520.00,3,3,no,750,8 9,
huber,2026-08-24,2,2020-11-01,0,cooperative,C3,12,1,no,310.00,2,2,no,550,4 5,
