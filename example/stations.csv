station,channel,latitude,longitude,elevation_m
ALD,HHZ,46.30,7.40,1200
ALD,HHN,46.30,7.40,1200
BRK,HHZ,46.18,7.62,650
BRK,HHN,46.18,7.62,650
COL,HHZ,46.05,7.35,2100
COL,HHN,46.05,7.35,2100
DRU,HHZ,46.22,7.10,480
DRU,HHN,46.22,7.10,480
EGG,HHZ,46.55,7.75,900
EGG,HHN,46.55,7.75,900
FEE,HHZ,45.95,7.80,1500
FEE,HHN,45.95,7.80,1500
