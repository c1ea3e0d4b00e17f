Waste from pipe: 3,000 g, 2027-01-08T06:00:00Z to 2027-01-08T06:30:00Z

Spool S1 from pipe: 3,000 g, 2027-01-08T06:30:00Z to 2027-01-08T07:00:00Z
  stage   traced  first in              last out              min stay  average      max
  pipe   100.00%  2027-01-08T06:20:00Z  2027-01-08T07:00:00Z   0:10:00  0:10:00  0:10:00
  sensor      known  min   average  max
  pressure  100.00%  100  118.6667  120
  Verdict: pass, 3,000 g good + 0 g out + 0 g unknown


Spool S2 from pipe: 3,000 g, 2027-01-08T07:00:00Z to 2027-01-08T07:30:00Z
  stage   traced  first in              last out              min stay  average      max
  pipe   100.00%  2027-01-08T06:50:00Z  2027-01-08T07:30:00Z   0:10:00  0:10:00  0:10:00
  sensor      known  min   average  max
  pressure  100.00%  100  117.6667  120
  Verdict: fail, 2,600 g good + 400 g out + 0 g unknown
  Finding: pressure low from 1,000 g to 1,400 g

Waste from pipe: 3,000 g, 2027-01-08T07:30:00Z to 2027-01-08T08:00:00Z
Total from pipe: 12,000 g = 6,000 g on spools + 6,000 g of waste
