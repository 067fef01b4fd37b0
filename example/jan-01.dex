DXS*ACME000001*VA*V1/6*1
ST*001*0001
ID1*VM1001*Snack 40*0100*Library lobby
PA1*10*150
PA2*807*76050*7*1050
PA1*11*150
PA2*212*31800*2*300
PA1*12*150
PA2*97*14550*2*300
EA3*42*270101*0900**261228*0900
G85*BC62
SE*11*0001
DXE*1*1
