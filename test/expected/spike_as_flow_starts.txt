Waste from pipe: 3,000 g, 2027-01-08T06:00:00Z to 2027-01-08T06:30:00Z

Spool S1 from pipe: 5,000 g, 2027-01-08T06:30:00Z to 2027-01-08T07:30:00Z
  stage   traced  first in              last out              min stay  average      max
  pipe   100.00%  2027-01-08T06:20:00Z  2027-01-08T07:30:00Z   0:10:00  0:12:00  0:20:00
  sensor      known  min  average  max
  pressure   40.00%  120      120  999
  temp      100.00%  285      285  285
  Gap: pressure is unknown from 2027-01-08T06:50:00Z to 2027-01-08T07:20:00Z
  Verdict: fail, 2,000 g good + 1 g out + 2,999 g unknown
  Finding: pressure high from 1,000 g to 1,001 g
  Finding: pressure unknown from 1,000 g to 4,000 g

Waste from pipe: 3,000 g, 2027-01-08T07:30:00Z to 2027-01-08T08:00:00Z

Spool S2 from pipe: 3,000 g, 2027-01-08T08:00:00Z to 2027-01-08T08:30:00Z
  stage   traced  first in              last out              min stay  average      max
  pipe   100.00%  2027-01-08T07:50:00Z  2027-01-08T08:30:00Z   0:10:00  0:10:00  0:10:00
  sensor      known  min  average  max
  pressure  100.00%  120      120  120
  temp        4.17%  285      285  300
  Gap: temp is unknown from 2027-01-08T07:50:00Z to 2027-01-08T08:25:00Z
  Verdict: unknown, 0 g good + 0 g out + 3,000 g unknown
  Finding: temp unknown from 0 g to 3,000 g

Waste from pipe: 3,000 g, 2027-01-08T08:30:00Z to 2027-01-08T09:00:00Z
Total from pipe: 17,000 g = 8,000 g on spools + 9,000 g of waste
