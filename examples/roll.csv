farm,station,area_ha,paid
F1,Kadiri,1.5,
F2,Gooty,1.5,6281.25
F3,Gooty,0.4,
