Waste from pipe: 3,000 g, 2027-01-08T06:00:00Z to 2027-01-08T06:30:00Z

Spool S1 from pipe: 3,000 g, 2027-01-08T06:30:00Z to 2027-01-08T07:00:00Z
  stage   traced  first in              last out              min stay  average      max
  pipe   100.00%  2027-01-08T06:20:00Z  2027-01-08T07:00:00Z   0:10:00  0:10:00  0:10:00
  sensor      known  min  average  max
  pressure  100.00%  120      122  124

Waste from pipe: 6,000 g, 2027-01-08T07:00:00Z to 2027-01-08T08:00:00Z
Total from pipe: 12,000 g = 3,000 g on spools + 9,000 g of waste
