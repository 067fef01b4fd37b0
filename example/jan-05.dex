DXS*ACME000001*VA*V1/6*1
ST*001*0001
ID1*VM1001*Snack 40*0100*Library lobby
PA1*10*150
PA2*512*76800*5*750
PA1*11*150
PA2*215*32250*3*450
PA1*12*150
PA2*1*150*1*150
EA3*43*270105*0900**270101*0900
G85*B4BA
SE*11*0001
DXE*1*1
