spool,outlet,start,end
A1,pipe-a,2027-01-08T07:00:00Z,2027-01-08T08:30:00Z
B1,pipe-b,2027-01-08T07:30:00Z,2027-01-08T09:00:00Z
A2,pipe-a,2027-01-08T08:32:00Z,2027-01-08T10:00:00Z
B2,pipe-b,2027-01-08T09:35:00Z,2027-01-08T11:00:00Z
A3,pipe-a,2027-01-08T10:02:00Z,
