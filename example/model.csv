top_km,vp,vs
0,4.8,2.8
3,5.9,3.4
16,6.5,3.75
32,8.0,4.6
