DXS*ACME000001*VA*V1/6*1
ST*001*0001
ID1*VM1001*Snack 40*0100*Library lobby
PA1*10*150
PA2*500*75000*14*2100
PA1*11*150
PA2*210*31500*6*900
PA1*12*150
PA2*95*14250*3*450
EA3*41*261228*0900**261221*0900
G85*E006
SE*11*0001
DXE*1*1
