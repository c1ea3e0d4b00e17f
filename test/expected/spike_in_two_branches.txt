Waste from a: 6,000 g, 2027-01-08T06:00:00Z to 2027-01-08T07:00:00Z
Waste from b: 6,000 g, 2027-01-08T06:00:00Z to 2027-01-08T07:00:00Z

Spool A1 from a: 6,000 g, 2027-01-08T07:00:00Z to 2027-01-08T08:00:00Z
  stage    traced  first in              last out              min stay  average      max
  melter  100.00%  2027-01-08T06:40:00Z  2027-01-08T07:50:00Z   0:10:00  0:10:00  0:10:00
  a       100.00%  2027-01-08T06:50:00Z  2027-01-08T08:00:00Z   0:10:00  0:10:00  0:10:00
  sensor     known  min  average  max
  pressure  50.00%  120      120  999
  Gap: pressure is unknown from 2027-01-08T07:10:00Z to 2027-01-08T07:40:00Z
  Verdict: fail, 3,000 g good + 1 g out + 2,999 g unknown
  Finding: pressure high from 2,000 g to 2,001 g
  Finding: pressure unknown from 2,000 g to 5,000 g


Spool B1 from b: 3,000 g, 2027-01-08T07:00:00Z to 2027-01-08T07:30:00Z
  stage    traced  first in              last out              min stay  average      max
  melter  100.00%  2027-01-08T06:30:00Z  2027-01-08T07:10:00Z   0:10:00  0:10:00  0:10:00
  b       100.00%  2027-01-08T06:40:00Z  2027-01-08T07:30:00Z   0:20:00  0:20:00  0:20:00
  sensor      known  min  average  max
  pressure  100.00%  120      120  120
  Verdict: pass, 3,000 g good + 0 g out + 0 g unknown


Spool B2 from b: 6,000 g, 2027-01-08T07:30:00Z to 2027-01-08T08:30:00Z
  stage    traced  first in              last out              min stay  average      max
  melter  100.00%  2027-01-08T07:00:00Z  2027-01-08T08:10:00Z   0:10:00  0:10:00  0:10:00
  b       100.00%  2027-01-08T07:10:00Z  2027-01-08T08:30:00Z   0:20:00  0:20:00  0:20:00
  sensor     known  min  average  max
  pressure  50.00%  120      120  999
  Gap: pressure is unknown from 2027-01-08T07:10:00Z to 2027-01-08T07:40:00Z
  Verdict: fail, 3,000 g good + 1 g out + 2,999 g unknown
  Finding: pressure high from 0 g to 1 g
  Finding: pressure unknown from 0 g to 3,000 g

Waste from a: 6,000 g, 2027-01-08T08:00:00Z to 2027-01-08T09:00:00Z
Waste from b: 3,000 g, 2027-01-08T08:30:00Z to 2027-01-08T09:00:00Z
Total from a: 18,000 g = 6,000 g on spools + 12,000 g of waste
Total from b: 18,000 g = 9,000 g on spools + 9,000 g of waste
