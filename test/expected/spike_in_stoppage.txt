Waste from pipe: 3,000 g, 2027-01-08T06:00:00Z to 2027-01-08T06:30:00Z

Spool S1 from pipe: 5,000 g, 2027-01-08T06:30:00Z to 2027-01-08T07:50:00Z
  stage   traced  first in              last out              min stay  average      max
  pipe   100.00%  2027-01-08T06:20:00Z  2027-01-08T07:50:00Z   0:10:00  0:16:00  0:40:00
  sensor      known  min  average  max
  pressure  100.00%  120      120  120
  Verdict: pass, 5,000 g good + 0 g out + 0 g unknown


Spool S2 from pipe: 4,000 g, 2027-01-08T07:50:00Z to 2027-01-08T08:30:00Z
  stage   traced  first in              last out              min stay  average      max
  pipe   100.00%  2027-01-08T07:40:00Z  2027-01-08T08:30:00Z   0:10:00  0:10:00  0:10:00
  sensor     known  min  average  max
  pressure  75.00%   50      120  120
  Gap: pressure is unknown after 2027-01-08T08:10:00Z
  Verdict: fail, 3,000 g good + 1 g out + 999 g unknown
  Finding: pressure low from 3,000 g to 3,001 g
  Finding: pressure unknown from 3,000 g to 4,000 g

Waste from pipe: 3,000 g, 2027-01-08T08:30:00Z to 2027-01-08T09:00:00Z
Total from pipe: 15,000 g = 9,000 g on spools + 6,000 g of waste
