# A made-up event at 46.2 N, 7.42 E and 7.5 km, at 08:15:00. BRK's S is 0.6 s late, and FEE's P
# (08:15:07.451) was missed.
ALD HHZ P 2027-01-07T08:15:02.651Z 1
ALD HHN S 2027-01-07T08:15:04.574Z 0.5
BRK HHZ P 2027-01-07T08:15:03.236Z 1
BRK HHN S 2027-01-07T08:15:06.191Z 0.5
COL HHZ P 2027-01-07T08:15:03.738Z 1
COL HHN S 2027-01-07T08:15:06.452Z 0.5
DRU HHZ P 2027-01-07T08:15:04.708Z 1
DRU HHN S 2027-01-07T08:15:08.145Z 0.5
EGG HHZ P 2027-01-07T08:15:08.388Z 1
EGG HHN S 2027-01-07T08:15:14.527Z 0.25
FEE HHN S 2027-01-07T08:15:12.896Z 0.25
