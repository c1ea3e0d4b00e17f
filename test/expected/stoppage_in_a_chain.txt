Waste from a: 9,000 g, 2027-01-08T06:00:00Z to 2027-01-08T07:30:00Z
Waste from b: 22,000 g, 2027-01-08T06:00:00Z to 2027-01-08T10:00:00Z

Spool A1 from a: 9,000 g, 2027-01-08T07:30:00Z to 2027-01-08T09:20:00Z
  stage   traced  first in              last out              min stay  average      max
  dryer  100.00%  2027-01-08T06:35:00Z  2027-01-08T08:55:00Z   0:30:00  0:36:40  0:50:00
  zone1  100.00%  2027-01-08T07:05:00Z  2027-01-08T09:05:00Z   0:10:00  0:12:13  0:30:00
  zone2  100.00%  2027-01-08T07:15:00Z  2027-01-08T09:10:00Z   0:05:00  0:06:07  0:25:00
  a      100.00%  2027-01-08T07:20:00Z  2027-01-08T09:20:00Z   0:10:00  0:12:13  0:30:00
  sensor      known  min   average  max
  zone-temp  50.00%  285  287.7273  300
  Gap: zone-temp is unknown from 2027-01-08T06:00:00Z to 2027-01-08T08:05:00Z
  Verdict: fail, 3,500 g good + 1,500 g out + 4,000 g unknown
  Finding: zone-temp unknown from 0 g to 5,500 g
  Finding: zone2 long_stay from 4,000 g to 4,500 g
  Finding: zone-temp high from 4,500 g to 5,500 g

Waste from a: 4,000 g, 2027-01-08T09:20:00Z to 2027-01-08T10:00:00Z
Total from a: 22,000 g = 9,000 g on spools + 13,000 g of waste
Total from b: 22,000 g = 0 g on spools + 22,000 g of waste
Total from drain: 0 g = 0 g on spools + 0 g of waste
