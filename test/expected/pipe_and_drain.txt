Waste from pipe: 3,000 g, 2027-01-08T06:00:00Z to 2027-01-08T06:30:00Z
Waste from drain: 12,000 g, 2027-01-08T06:00:00Z to 2027-01-08T08:00:00Z

Spool S1 from pipe: 6,000 g, 2027-01-08T06:30:00Z to 2027-01-08T07:30:00Z
  stage    traced  first in              last out              min stay  average      max
  melter  100.00%  2027-01-08T06:10:00Z  2027-01-08T07:20:00Z   0:10:00  0:10:00  0:10:00
  pipe    100.00%  2027-01-08T06:20:00Z  2027-01-08T07:30:00Z   0:10:00  0:10:00  0:10:00

Waste from pipe: 3,000 g, 2027-01-08T07:30:00Z to 2027-01-08T08:00:00Z
Total from pipe: 12,000 g = 6,000 g on spools + 6,000 g of waste
Total from drain: 12,000 g = 0 g on spools + 12,000 g of waste
