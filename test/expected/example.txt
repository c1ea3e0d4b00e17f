Waste from pipe-a: 12,000 g, 2027-01-08T06:00:00Z to 2027-01-08T07:00:00Z
Waste from pipe-b: 18,000 g, 2027-01-08T06:00:00Z to 2027-01-08T07:30:00Z

Spool A1 from pipe-a: 18,000 g, 2027-01-08T07:00:00Z to 2027-01-08T08:30:00Z
  stage    traced  first in              last out              min stay  average      max
  dryer    77.78%  2027-01-08T06:00:00Z  2027-01-08T08:10:00Z   1:00:00  1:00:00  1:00:00
  melter  100.00%  2027-01-08T06:40:00Z  2027-01-08T08:20:00Z   0:10:00  0:10:00  0:10:00
  pipe-a  100.00%  2027-01-08T06:50:00Z  2027-01-08T08:30:00Z   0:10:00  0:10:00  0:10:00
  sensor           known  min   average  max
  dryer-temp      77.78%  170     170.5  171
  melt-pressure  100.00%  118  119.6667  121


Spool B1 from pipe-b: 18,000 g, 2027-01-08T07:30:00Z to 2027-01-08T09:00:00Z
  stage    traced  first in              last out              min stay  average      max
  dryer   100.00%  2027-01-08T06:05:00Z  2027-01-08T08:35:00Z   1:00:00  1:00:00  1:00:00
  melter  100.00%  2027-01-08T07:05:00Z  2027-01-08T08:45:00Z   0:10:00  0:10:00  0:10:00
  pipe-b  100.00%  2027-01-08T07:15:00Z  2027-01-08T09:00:00Z   0:15:00  0:15:00  0:15:00
  sensor           known  min   average  max
  dryer-temp     100.00%  170     170.5  171
  melt-pressure  100.00%  118  119.6667  121

Waste from pipe-a: 400 g, 2027-01-08T08:30:00Z to 2027-01-08T08:32:00Z

Spool A2 from pipe-a: 17,600 g, 2027-01-08T08:32:00Z to 2027-01-08T10:00:00Z
  stage    traced  first in              last out              min stay  average      max
  dryer   100.00%  2027-01-08T07:12:00Z  2027-01-08T09:40:00Z   1:00:00  1:03:08  1:15:00
  melter  100.00%  2027-01-08T08:12:00Z  2027-01-08T09:50:00Z   0:10:00  0:12:50  0:20:00
  pipe-a  100.00%  2027-01-08T08:22:00Z  2027-01-08T10:00:00Z   0:10:00  0:10:00  0:10:00
  sensor           known  min   average    max
  dryer-temp     100.00%  170  171.9295  182.5
  melt-pressure   94.32%  118  125.2289    135
  Gap: melt-pressure is unknown from 2027-01-08T09:45:00Z to 2027-01-08T10:30:00Z

Waste from pipe-b: 1,000 g, 2027-01-08T09:00:00Z to 2027-01-08T09:35:00Z

Spool B2 from pipe-b: 17,000 g, 2027-01-08T09:35:00Z to 2027-01-08T11:00:00Z
  stage    traced  first in              last out              min stay  average      max
  dryer   100.00%  2027-01-08T07:40:00Z  2027-01-08T10:36:06Z   0:55:29  1:08:51  1:15:00
  melter  100.00%  2027-01-08T08:40:00Z  2027-01-08T10:45:00Z   0:08:53  0:10:03  0:20:00
  pipe-b  100.00%  2027-01-08T08:50:00Z  2027-01-08T11:00:00Z   0:15:00  0:18:32  0:45:00
  sensor           known  min   average    max
  dryer-temp     100.00%  170  171.9275  182.5
  melt-pressure   47.06%  118   119.875    121
  Gap: melt-pressure is unknown from 2027-01-08T09:45:00Z to 2027-01-08T10:30:00Z

Waste from pipe-a: 500 g, 2027-01-08T10:00:00Z to 2027-01-08T10:02:00Z

Spool A3 from pipe-a: 14,500 g, 2027-01-08T10:02:00Z to 2027-01-08T11:00:00Z
  This is only the part that was wound during the flow log.
  stage    traced  first in              last out              min stay  average      max
  dryer   100.00%  2027-01-08T08:27:30Z  2027-01-08T10:43:06Z   0:54:37  1:07:01  1:15:00
  melter  100.00%  2027-01-08T09:42:30Z  2027-01-08T10:52:00Z   0:08:53  0:09:05  0:10:00
  pipe-a  100.00%  2027-01-08T09:52:30Z  2027-01-08T11:00:00Z   0:08:00  0:08:05  0:09:30
  sensor           known  min   average    max
  dryer-temp     100.00%  170  171.4883  182.5
  melt-pressure   37.93%  118  118.6364    120
  Gap: melt-pressure is unknown from 2027-01-08T09:45:00Z to 2027-01-08T10:30:00Z

Total from pipe-a: 63,000 g = 50,100 g on spools + 12,900 g of waste
Total from pipe-b: 54,000 g = 35,000 g on spools + 19,000 g of waste
