machine,selection,capacity,product
VM1001,10,20,Cola
VM1001,11,12,Pretzels
VM1001,12,8,Trail mix
