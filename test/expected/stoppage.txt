Waste from pipe: 4,000 g, 2027-01-08T06:00:00Z to 2027-01-08T06:40:00Z

Spool S1 from pipe: 6,000 g, 2027-01-08T06:40:00Z to 2027-01-08T08:10:00Z
  stage    traced  first in              last out              min stay  average      max
  melter  100.00%  2027-01-08T06:10:00Z  2027-01-08T08:00:00Z   0:20:00  0:30:00  0:50:00
  pipe    100.00%  2027-01-08T06:30:00Z  2027-01-08T08:10:00Z   0:10:00  0:15:00  0:40:00
  sensor      known  min   average  max
  temp      100.00%  260  282.2222  285
  pressure  100.00%  120       120  120
  Verdict: fail, 3,000 g good + 3,000 g out + 0 g unknown
  Finding: temp low from 2,000 g to 3,000 g
  Finding: melter long_stay from 3,000 g to 5,000 g

Waste from pipe: 5,000 g, 2027-01-08T08:10:00Z to 2027-01-08T09:00:00Z
Total from pipe: 15,000 g = 6,000 g on spools + 9,000 g of waste
