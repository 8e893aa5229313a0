hour,demand_kw,solar_kw,price
0,1850,0,0.072
1,1780,0,0.068
2,1740,0,0.065
3,1720,0,0.065
4,1760,0,0.068
5,1900,0,0.079
6,2300,0,0.110
7,2850,20,0.160
8,3400,140,0.190
9,3750,380,0.170
10,3900,620,0.150
11,3980,790,0.140
12,4020,850,0.135
13,4000,800,0.135
14,3950,640,0.150
15,3880,400,0.180
16,3900,150,0.260
17,4150,10,0.340
18,4050,0,0.330
19,3600,0,0.240
20,3100,0,0.170
21,2700,0,0.130
22,2300,0,0.100
23,2000,0,0.080
