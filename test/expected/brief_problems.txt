Waste from pipe: 1,800 g, 2027-01-08T06:00:00Z to 2027-01-08T06:30:00Z

Spool S1 from pipe: 1,800 g, 2027-01-08T06:30:00Z to 2027-01-08T07:00:00Z
  stage   traced  first in              last out              min stay  average      max
  pipe   100.00%  2027-01-08T06:13:20Z  2027-01-08T07:00:00Z   0:16:40  0:16:40  0:16:40
  sensor      known  min  average  max
  pressure  100.00%   90  120.025  140
  Verdict: fail, 1,793 g good + 7 g out + 0 g unknown
  Finding: pressure high from 60 g to 61 g
  Finding: pressure high from 600 g to 605 g
  Finding: pressure low from 1,799 g to 1,800 g

Waste from pipe: 3,600 g, 2027-01-08T07:00:00Z to 2027-01-08T08:00:00Z
Total from pipe: 7,200 g = 1,800 g on spools + 5,400 g of waste
