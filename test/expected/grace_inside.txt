Waste from pipe: 3,000 g, 2027-01-08T06:00:00Z to 2027-01-08T06:30:00Z

Spool S1 from pipe: 3,000 g, 2027-01-08T06:30:00Z to 2027-01-08T07:00:00Z
  stage   traced  first in              last out              min stay  average      max
  dryer  100.00%  2027-01-08T06:05:00Z  2027-01-08T06:55:00Z   0:20:00  0:20:00  0:20:00
  pipe   100.00%  2027-01-08T06:25:00Z  2027-01-08T07:00:00Z   0:05:00  0:05:00  0:05:00
  sensor    known  min   average  max
  dew     100.00%  -40       -40  -40
  temp    100.00%  170  170.1667  180
  Verdict: pass, 3,000 g good + 0 g out + 0 g unknown


Spool S2 from pipe: 3,000 g, 2027-01-08T07:00:00Z to 2027-01-08T07:30:00Z
  stage   traced  first in              last out              min stay  average      max
  dryer  100.00%  2027-01-08T06:35:00Z  2027-01-08T07:25:00Z   0:20:00  0:20:00  0:20:00
  pipe   100.00%  2027-01-08T06:55:00Z  2027-01-08T07:30:00Z   0:05:00  0:05:00  0:05:00
  sensor    known  min    average  max
  dew     100.00%  -40  -39.75417  -20
  temp    100.00%  170        170  170
  Verdict: fail, 1,500 g good + 1,500 g out + 0 g unknown
  Finding: dew high from 1,500 g to 3,000 g

Waste from pipe: 3,000 g, 2027-01-08T07:30:00Z to 2027-01-08T08:00:00Z
Total from pipe: 12,000 g = 6,000 g on spools + 6,000 g of waste
