Waste from pipe: 6,000 g, 2027-01-08T06:00:00Z to 2027-01-08T07:00:00Z

Spool S1 from pipe: 6,000 g, 2027-01-08T07:00:00Z to 2027-01-08T08:00:00Z
  stage    traced  first in              last out              min stay  average      max
  melter    0.00%  unknown               2027-01-08T07:50:00Z   unknown  unknown  unknown
  pipe    100.00%  2027-01-08T06:50:00Z  2027-01-08T08:00:00Z   0:10:00  0:10:00  0:10:00
  sensor  known      min  average      max
  temp    0.00%  unknown  unknown  unknown

Waste from pipe: 6,000 g, 2027-01-08T08:00:00Z to 2027-01-08T09:00:00Z
Total from pipe: 18,000 g = 6,000 g on spools + 12,000 g of waste
Total from drain: 0 g = 0 g on spools + 0 g of waste
