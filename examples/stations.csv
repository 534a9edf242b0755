station,date,main_mm,backup_mm
Kadiri,2026-06-10,0,0
Kadiri,2026-06-11,3,4
Kadiri,2026-06-12,0,0
Kadiri,2026-06-13,12.5,12
Kadiri,2026-06-14,8,9
Kadiri,2026-06-15,24,24.5
Kadiri,2026-06-16,14,13.5
Kadiri,2026-06-17,6.5,7.5
Kadiri,2026-06-18,0,0
Kadiri,2026-06-19,0,0
Kadiri,2026-06-20,TR,0
Kadiri,2026-06-21,11,11.5
Kadiri,2026-06-22,18.5,18
Kadiri,2026-06-23,0,0
Kadiri,2026-06-24,0,0
Kadiri,2026-06-25,0,0
Kadiri,2026-06-26,4,5
Kadiri,2026-06-27,0,0
Kadiri,2026-06-28,0,0
Kadiri,2026-06-29,9.5,10.5
Kadiri,2026-06-30,13,13.5
Kadiri,2026-07-01,0,0
Kadiri,2026-07-02,0,0
Kadiri,2026-07-03,0,0
Kadiri,2026-07-04,0,0
Kadiri,2026-07-05,5,6
Kadiri,2026-07-06,16,16.5
Kadiri,2026-07-07,7.5,7
Kadiri,2026-07-08,0,0
Kadiri,2026-07-09,0,0
Kadiri,2026-07-10,0,0
Kadiri,2026-07-11,1,2
Kadiri,2026-07-12,0,0
Kadiri,2026-07-13,NA,0
Kadiri,2026-07-14,0,0
Kadiri,2026-07-15,0,0
Kadiri,2026-07-16,0,0
Kadiri,2026-07-17,0.5,1.5
Kadiri,2026-07-18,0,0
Kadiri,2026-07-19,0,0
Kadiri,2026-07-20,0,0
Kadiri,2026-07-21,21,21.5
Kadiri,2026-07-22,0,0
Kadiri,2026-07-23,0,0
Kadiri,2026-07-24,0,0
Kadiri,2026-07-25,0,0
Kadiri,2026-07-26,0,0
Kadiri,2026-07-27,0,0
Kadiri,2026-07-28,0,0
Kadiri,2026-07-29,0,0
Kadiri,2026-07-30,-999,
Kadiri,2026-07-31,0,0
Kadiri,2026-08-01,0,0
Kadiri,2026-08-02,0,0
Kadiri,2026-08-03,6,5.5
Kadiri,2026-08-04,3,4
Kadiri,2026-08-05,0,0
Kadiri,2026-08-06,0,0
Kadiri,2026-08-07,4,5
Kadiri,2026-08-08,12,12.5
Kadiri,2026-08-09,999.9,74
Kadiri,2026-08-10,48.5,49.5
Kadiri,2026-08-11,9,9.5
Kadiri,2026-08-12,0,0
Kadiri,2026-08-13,0,0
Kadiri,2026-08-14,0,0
Kadiri,2026-08-15,2,1.5
Kadiri,2026-08-16,0,0
Kadiri,2026-08-17,0,0
Kadiri,2026-08-18,0,0
Kadiri,2026-08-19,0,0
Gooty,2026-06-10,0,0
Gooty,2026-06-11,3,4
Gooty,2026-06-12,0,0
Gooty,2026-06-13,12.5,12
Gooty,2026-06-14,8,9
Gooty,2026-06-15,24,24.5
Gooty,2026-06-16,14,13.5
Gooty,2026-06-17,6.5,7.5
Gooty,2026-06-18,0,0
Gooty,2026-06-19,0,0
Gooty,2026-06-20,TR,0
Gooty,2026-06-21,11,11.5
Gooty,2026-06-22,18.5,18
Gooty,2026-06-23,0,0
Gooty,2026-06-24,0,0
Gooty,2026-06-25,0,0
Gooty,2026-06-26,4,5
Gooty,2026-06-27,0,0
Gooty,2026-06-28,0,0
Gooty,2026-06-29,9.5,10.5
Gooty,2026-06-30,13,13.5
Gooty,2026-07-01,0,0
Gooty,2026-07-02,0,0
Gooty,2026-07-03,0,0
Gooty,2026-07-04,0,0
Gooty,2026-07-05,5,6
Gooty,2026-07-06,16,16.5
Gooty,2026-07-07,7.5,7
Gooty,2026-07-08,0,0
Gooty,2026-07-09,0,0
Gooty,2026-07-10,0,0
Gooty,2026-07-11,1,2
Gooty,2026-07-12,0,0
Gooty,2026-07-13,NA,0
Gooty,2026-07-14,0,0
Gooty,2026-07-15,0,0
Gooty,2026-07-16,0,0
Gooty,2026-07-17,0.5,1.5
Gooty,2026-07-18,0,0
Gooty,2026-07-19,0,0
Gooty,2026-07-20,0,0
Gooty,2026-07-21,21,21.5
Gooty,2026-07-22,0,0
Gooty,2026-07-23,0,0
Gooty,2026-07-24,0,0
Gooty,2026-07-25,0,0
Gooty,2026-07-26,0,0
Gooty,2026-07-27,0,0
Gooty,2026-07-28,0,0
Gooty,2026-07-29,0,0
Gooty,2026-07-30,0,
Gooty,2026-07-31,0,0
Gooty,2026-08-01,0,0
Gooty,2026-08-02,0,0
Gooty,2026-08-03,6,5.5
Gooty,2026-08-04,3,4
Gooty,2026-08-05,0,0
Gooty,2026-08-06,0,0
Gooty,2026-08-07,4,5
Gooty,2026-08-08,12,12.5
Gooty,2026-08-09,999.9,74
Gooty,2026-08-10,48.5,49.5
Gooty,2026-08-11,9,9.5
Gooty,2026-08-12,0,0
Gooty,2026-08-13,0,0
Gooty,2026-08-14,0,0
Gooty,2026-08-15,2,1.5
Gooty,2026-08-16,0,0
Gooty,2026-08-17,0,0
Gooty,2026-08-18,0,0
Gooty,2026-08-19,0,0
