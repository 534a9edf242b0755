farm,station,area_ha,status,payout,assured,paid_before,pay_now,paid,overpaid
F1,Kadiri,1.5,provisional,24281.25,6281.25,0.00,6281.25,6281.25,0.00
F2,Gooty,1.5,final,24281.25,24281.25,6281.25,18000.00,24281.25,0.00
F3,Gooty,0.4,final,6475.00,6475.00,0.00,6475.00,6475.00,0.00
