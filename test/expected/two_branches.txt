Waste from a: 3,000 g, 2027-01-08T06:00:00Z to 2027-01-08T06:30:00Z
Waste from b: 6,000 g, 2027-01-08T06:00:00Z to 2027-01-08T06:30:00Z

Spool A1 from a: 6,000 g, 2027-01-08T06:30:00Z to 2027-01-08T07:30:00Z
  stage    traced  first in              last out              min stay  average      max
  melter  100.00%  2027-01-08T06:10:00Z  2027-01-08T07:20:00Z   0:10:00  0:10:00  0:10:00
  a       100.00%  2027-01-08T06:20:00Z  2027-01-08T07:30:00Z   0:10:00  0:10:00  0:10:00
  sensor      known  min   average  max
  temp      100.00%  285    286.25  300
  pressure   58.33%  120  122.1429  135
  Gap: pressure is unknown from 2027-01-08T06:45:00Z to 2027-01-08T07:10:00Z
  Verdict: fail, 2,500 g good + 2,000 g out + 1,500 g unknown
  Finding: temp high from 2,000 g to 3,500 g
  Finding: pressure unknown from 2,500 g to 5,000 g
  Finding: pressure high from 5,000 g to 5,500 g


Spool B1 from b: 12,000 g, 2027-01-08T06:30:00Z to 2027-01-08T07:30:00Z
  stage    traced  first in              last out              min stay  average      max
  melter  100.00%  2027-01-08T06:15:00Z  2027-01-08T07:25:00Z   0:10:00  0:10:00  0:10:00
  b       100.00%  2027-01-08T06:25:00Z  2027-01-08T07:30:00Z   0:05:00  0:05:00  0:05:00
  sensor      known  min   average  max
  temp      100.00%  285    286.25  300
  pressure   58.33%  120  122.1429  135
  Gap: pressure is unknown from 2027-01-08T06:45:00Z to 2027-01-08T07:10:00Z
  Verdict: fail, 5,000 g good + 4,000 g out + 3,000 g unknown
  Finding: temp high from 3,000 g to 6,000 g
  Finding: pressure unknown from 4,000 g to 9,000 g
  Finding: pressure high from 9,000 g to 10,000 g

Waste from a: 3,000 g, 2027-01-08T07:30:00Z to 2027-01-08T08:00:00Z
Waste from b: 6,000 g, 2027-01-08T07:30:00Z to 2027-01-08T08:00:00Z
Total from a: 12,000 g = 6,000 g on spools + 6,000 g of waste
Total from b: 24,000 g = 12,000 g on spools + 12,000 g of waste
