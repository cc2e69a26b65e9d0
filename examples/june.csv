date,cage,feed,stocked,stocked_g,celsius,feed_kg,eur_per_kg,died,harvested,sample_g
2026-06-01,K2,Alfa,100000,110,20,200,1.50,,,
2026-06-02,K2,Alfa,,,20,200,1.50,,,
2026-06-03,K2,Alfa,,,20,200,1.50,,,
2026-06-04,K2,Alfa,,,20,200,1.50,,,
2026-06-05,K2,Alfa,,,20,200,1.50,,,
2026-06-06,K2,Alfa,,,20,200,1.50,,,
2026-06-07,K2,Alfa,,,20,200,1.50,,,
2026-06-08,K2,Alfa,,,20,200,1.50,,,
2026-06-09,K2,Alfa,,,20,200,1.50,,,
2026-06-10,K2,Alfa,,,20,200,1.50,,,
2026-06-11,K2,Alfa,,,20,200,1.50,,,
2026-06-12,K2,Alfa,,,20,200,1.50,,,
2026-06-13,K2,Alfa,,,20,200,1.50,,,
2026-06-14,K2,Alfa,,,20,200,1.50,,,
2026-06-15,K2,Alfa,,,20,200,1.50,,,
2026-06-16,K2,Alfa,,,20,200,1.50,,,
2026-06-17,K2,Alfa,,,20,200,1.50,,,
2026-06-18,K2,Alfa,,,20,200,1.50,,,
2026-06-19,K2,Alfa,,,20,200,1.50,,,
2026-06-20,K2,Alfa,,,20,200,1.50,,,
2026-06-21,K2,Alfa,,,20,200,1.50,,,
2026-06-22,K2,Alfa,,,20,200,1.50,,,
2026-06-23,K2,Alfa,,,20,200,1.50,,,
2026-06-24,K2,Alfa,,,20,200,1.50,,,
2026-06-25,K2,Alfa,,,20,200,1.50,,,
2026-06-26,K2,Alfa,,,20,200,1.50,,,
2026-06-27,K2,Alfa,,,20,200,1.50,,,
2026-06-28,K2,Alfa,,,20,200,1.50,,,
2026-06-29,K2,Alfa,,,20,200,1.50,,,
2026-06-30,K2,Alfa,,,20,200,1.50,,,140
2026-06-01,K10,Beta,100000,110,20,200,2.00,,,
2026-06-02,K10,Beta,,,20,200,2.00,,,
2026-06-03,K10,Beta,,,20,200,2.00,,,
2026-06-04,K10,Beta,,,20,200,2.00,,,
2026-06-05,K10,Beta,,,20,200,2.00,,,
2026-06-06,K10,Beta,,,20,200,2.00,,,
2026-06-07,K10,Beta,,,20,200,2.00,,,
2026-06-08,K10,Beta,,,20,200,2.00,,,
2026-06-09,K10,Beta,,,20,200,2.00,,,
2026-06-10,K10,Beta,,,20,200,2.00,,,
2026-06-11,K10,Beta,,,20,200,2.00,,,
2026-06-12,K10,Beta,,,20,200,2.00,,,
2026-06-13,K10,Beta,,,20,200,2.00,,,
2026-06-14,K10,Beta,,,20,200,2.00,,,
2026-06-15,K10,Beta,,,20,200,2.00,,,
2026-06-16,K10,Beta,,,20,200,2.00,,,
2026-06-17,K10,Beta,,,20,200,2.00,,,
2026-06-18,K10,Beta,,,20,200,2.00,,,
2026-06-19,K10,Beta,,,20,200,2.00,,,
2026-06-20,K10,Beta,,,20,200,2.00,,,
2026-06-21,K10,Beta,,,20,200,2.00,,,
2026-06-22,K10,Beta,,,20,200,2.00,,,
2026-06-23,K10,Beta,,,20,200,2.00,,,
2026-06-24,K10,Beta,,,20,200,2.00,,,
2026-06-25,K10,Beta,,,20,200,2.00,,,
2026-06-26,K10,Beta,,,20,200,2.00,,,
2026-06-27,K10,Beta,,,20,200,2.00,,,
2026-06-28,K10,Beta,,,20,200,2.00,,,
2026-06-29,K10,Beta,,,20,200,2.00,,,
2026-06-30,K10,Beta,,,20,200,2.00,,,140
2026-06-01,Νότος,Alfa,100000,110,20,300,1.50,,,
2026-06-02,Νότος,Alfa,,,20,300,1.50,,,
2026-06-03,Νότος,Alfa,,,20,300,1.50,,,
2026-06-04,Νότος,Alfa,,,20,300,1.50,,,
2026-06-05,Νότος,Alfa,,,20,300,1.50,,,
2026-06-06,Νότος,Alfa,,,20,300,1.50,,,
2026-06-07,Νότος,Alfa,,,20,300,1.50,,,
2026-06-08,Νότος,Alfa,,,20,300,1.50,,,
2026-06-09,Νότος,Alfa,,,20,300,1.50,,,
2026-06-10,Νότος,Alfa,,,20,300,1.50,,,
2026-06-11,Νότος,Alfa,,,20,300,1.50,,,
2026-06-12,Νότος,Alfa,,,20,300,1.50,,,
2026-06-13,Νότος,Alfa,,,20,300,1.50,,,
2026-06-14,Νότος,Alfa,,,20,300,1.50,,,
2026-06-15,Νότος,Alfa,,,20,300,1.50,,,
2026-06-16,Νότος,Alfa,,,20,300,1.70,,,
2026-06-17,Νότος,Alfa,,,20,300,1.70,,,
2026-06-18,Νότος,Alfa,,,20,300,1.70,,,
2026-06-19,Νότος,Alfa,,,20,300,1.70,,,
2026-06-20,Νότος,Alfa,,,20,300,1.70,,,
2026-06-21,Νότος,Alfa,,,20,300,1.70,,,
2026-06-22,Νότος,Alfa,,,20,300,1.70,,,
2026-06-23,Νότος,Alfa,,,20,300,1.70,,,
2026-06-24,Νότος,Alfa,,,20,300,1.70,,,
2026-06-25,Νότος,Alfa,,,20,300,1.70,,,
2026-06-26,Νότος,Alfa,,,20,300,1.70,,,
2026-06-27,Νότος,Alfa,,,20,300,1.70,,,
2026-06-28,Νότος,Alfa,,,20,300,1.70,,,
2026-06-29,Νότος,Alfa,,,20,300,1.70,,,
2026-06-30,Νότος,Alfa,,,20,300,1.70,,,140
