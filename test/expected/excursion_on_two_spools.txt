Waste from pipe: 3,000 g, 2027-01-08T06:00:00Z to 2027-01-08T06:30:00Z

Spool S1 from pipe: 3,000 g, 2027-01-08T06:30:00Z to 2027-01-08T07:00:00Z
  stage   traced  first in              last out              min stay  average      max
  pipe   100.00%  2027-01-08T06:20:00Z  2027-01-08T07:00:00Z   0:10:00  0:10:00  0:10:00
  sensor      known  min   average  max
  pressure  100.00%  120  120.8333  140
  Verdict: fail, 2,850 g good + 150 g out + 0 g unknown
  Finding: pressure high from 2,850 g to 3,000 g


Spool S2 from pipe: 3,000 g, 2027-01-08T07:00:00Z to 2027-01-08T07:30:00Z
  stage   traced  first in              last out              min stay  average      max
  pipe   100.00%  2027-01-08T06:50:00Z  2027-01-08T07:30:00Z   0:10:00  0:10:00  0:10:00
  sensor      known  min   average  max
  pressure  100.00%  100  120.1667  140
  Verdict: fail, 2,850 g good + 150 g out + 0 g unknown
  Finding: pressure high from 0 g to 150 g

Waste from pipe: 3,000 g, 2027-01-08T07:30:00Z to 2027-01-08T08:00:00Z
Total from pipe: 12,000 g = 6,000 g on spools + 6,000 g of waste
