time,outlet,kg_per_hour
2027-01-08T06:00:00Z,pipe-a,12
2027-01-08T06:00:00Z,pipe-b,12
2027-01-08T09:00:00Z,pipe-b,0
2027-01-08T09:30:00Z,pipe-b,12
2027-01-08T10:00:00Z,pipe-a,15
2027-01-08T11:00:00Z,pipe-a,15
