Waste from a: 19,250 g, 2027-01-08T00:00:00Z to 2027-01-08T02:45:00Z
Waste from b: 9,000 g, 2027-01-08T00:00:00Z to 2027-01-08T09:00:00Z
Waste from c: 54,000 g, 2027-01-08T00:00:00Z to 2027-01-08T09:00:00Z

Spool S1 from a: 7,000 g, 2027-01-08T02:45:00Z to 2027-01-08T03:45:00Z
  stage   traced  first in              last out              min stay  average      max
  main   100.00%  2027-01-08T02:00:00Z  2027-01-08T03:21:25Z   0:21:26  0:21:26  0:21:26
  side   100.00%  2027-01-08T02:21:25Z  2027-01-08T03:36:25Z   0:15:00  0:15:00  0:15:00
  a      100.00%  2027-01-08T02:36:25Z  2027-01-08T03:45:00Z   0:08:34  0:08:34  0:08:34
  sensor    known  min  average  max
  p       100.00%  120      120  120
  Verdict: pass, 7,000 g good + 0 g out + 0 g unknown


Spool S2 from a: 7,000 g, 2027-01-08T03:45:00Z to 2027-01-08T04:45:00Z
  stage   traced  first in              last out              min stay  average      max
  main   100.00%  2027-01-08T03:00:00Z  2027-01-08T04:21:25Z   0:21:26  0:21:26  0:21:26
  side   100.00%  2027-01-08T03:21:25Z  2027-01-08T04:36:25Z   0:15:00  0:15:00  0:15:00
  a      100.00%  2027-01-08T03:36:25Z  2027-01-08T04:45:00Z   0:08:34  0:08:34  0:08:34
  sensor    known  min  average  max
  p       100.00%  140      140  140
  Verdict: fail, 0 g good + 7,000 g out + 0 g unknown
  Finding: p high from 0 g to 7,000 g


Spool S3 from a: 7,000 g, 2027-01-08T04:45:00Z to 2027-01-08T05:45:00Z
  stage   traced  first in              last out              min stay  average      max
  main   100.00%  2027-01-08T04:00:00Z  2027-01-08T05:21:25Z   0:21:26  0:21:26  0:21:26
  side   100.00%  2027-01-08T04:21:25Z  2027-01-08T05:36:25Z   0:15:00  0:15:00  0:15:00
  a      100.00%  2027-01-08T04:36:25Z  2027-01-08T05:45:00Z   0:08:34  0:08:34  0:08:34
  sensor    known  min  average  max
  p       100.00%  120      120  120
  Verdict: pass, 7,000 g good + 0 g out + 0 g unknown

Waste from a: 22,750 g, 2027-01-08T05:45:00Z to 2027-01-08T09:00:00Z
Total from a: 63,000 g = 21,000 g on spools + 42,000 g of waste
Total from b: 9,000 g = 0 g on spools + 9,000 g of waste
Total from c: 54,000 g = 0 g on spools + 54,000 g of waste
