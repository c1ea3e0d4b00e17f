Waste from pipe: 3,000 g, 2027-01-08T06:00:00Z to 2027-01-08T06:30:00Z

Spool S1 from pipe: 6,000 g, 2027-01-08T06:30:00Z to 2027-01-08T07:30:00Z
  stage   traced  first in              last out              min stay  average      max
  pipe   100.00%  2027-01-08T06:20:00Z  2027-01-08T07:30:00Z   0:10:00  0:10:00  0:10:00
  sensor      known  min  average  max
  temp       58.33%  285      285  300
  pressure  100.00%  120      120  120
  Gap: temp is unknown from 2027-01-08T06:40:00Z to 2027-01-08T07:05:00Z
  Verdict: fail, 2,500 g good + 1,000 g out + 2,500 g unknown
  Finding: temp high from 1,000 g to 2,000 g
  Finding: temp unknown from 1,000 g to 4,500 g


Spool S2 from pipe: 6,000 g, 2027-01-08T07:30:00Z to 2027-01-08T08:30:00Z
  stage   traced  first in              last out              min stay  average      max
  pipe   100.00%  2027-01-08T07:20:00Z  2027-01-08T08:30:00Z   0:10:00  0:10:00  0:10:00
  sensor      known  min  average  max
  temp      100.00%  285      285  285
  pressure   58.33%  120      120  160
  Gap: pressure is unknown from 2027-01-08T07:50:00Z to 2027-01-08T08:15:00Z
  Verdict: fail, 3,500 g good + 1 g out + 2,499 g unknown
  Finding: pressure high from 2,000 g to 2,001 g
  Finding: pressure unknown from 2,000 g to 4,500 g

Waste from pipe: 3,000 g, 2027-01-08T08:30:00Z to 2027-01-08T09:00:00Z
Total from pipe: 18,000 g = 12,000 g on spools + 6,000 g of waste
