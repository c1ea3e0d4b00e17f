Waste from pipe: 3,000 g, 2027-01-08T06:00:00Z to 2027-01-08T06:30:00Z

Spool S1 from pipe: 6,000 g, 2027-01-08T06:30:00Z to 2027-01-08T07:30:00Z
  stage   traced  first in              last out              min stay  average      max
  pipe   100.00%  2027-01-08T06:20:00Z  2027-01-08T07:30:00Z   0:10:00  0:10:00  0:10:00
  sensor     known  min  average  max
  pressure  50.00%  120      120  999
  Gap: pressure is unknown from 2027-01-08T06:40:00Z to 2027-01-08T07:10:00Z
  Verdict: unknown, 3,000 g good + 0 g out + 3,000 g unknown
  Finding: pressure unknown from 1,000 g to 4,000 g


Spool S2 from pipe: 6,000 g, 2027-01-08T07:30:00Z to 2027-01-08T08:30:00Z
  stage   traced  first in              last out              min stay  average      max
  pipe   100.00%  2027-01-08T07:20:00Z  2027-01-08T08:30:00Z   0:10:00  0:10:00  0:10:00
  sensor     known  min  average  max
  pressure  33.33%  120      120  999
  Gap: pressure is unknown from 2027-01-08T07:40:00Z to 2027-01-08T08:20:00Z
  Verdict: fail, 2,000 g good + 1 g out + 3,999 g unknown
  Finding: pressure high from 1,000 g to 1,001 g
  Finding: pressure unknown from 1,000 g to 5,000 g

Waste from pipe: 3,000 g, 2027-01-08T08:30:00Z to 2027-01-08T09:00:00Z
Total from pipe: 18,000 g = 12,000 g on spools + 6,000 g of waste
