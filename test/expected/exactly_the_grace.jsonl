{"type":"waste","outlet":"pipe","start":"2027-01-08T06:00:00Z","end":"2027-01-08T06:30:00Z","grams":3000}
{"type":"spool","spool":"S1","outlet":"pipe","start":"2027-01-08T06:30:00Z","end":"2027-01-08T07:00:00Z","grams":3000,"is_whole":true,"stages":[{"stage":"pipe","traced_percent":100.00,"entered":{"first":"2027-01-08T06:20:00Z","last":"2027-01-08T06:50:00Z"},"left":{"first":"2027-01-08T06:30:00Z","last":"2027-01-08T07:00:00Z"},"stay_seconds":{"min":600.000,"average":600.000,"max":600.000}}],"sensors":[{"sensor":"pressure","coverage":"complete","known_percent":100.00,"average":121.3333,"min":120,"max":140,"gaps":[]}],"quality":{"verdict":"pass","good_grams":3000,"out_grams":0,"unknown_grams":0,"findings":[]}}
{"type":"spool","spool":"S2","outlet":"pipe","start":"2027-01-08T07:00:00Z","end":"2027-01-08T07:30:00Z","grams":3000,"is_whole":true,"stages":[{"stage":"pipe","traced_percent":100.00,"entered":{"first":"2027-01-08T06:50:00Z","last":"2027-01-08T07:20:00Z"},"left":{"first":"2027-01-08T07:00:00Z","last":"2027-01-08T07:30:00Z"},"stay_seconds":{"min":600.000,"average":600.000,"max":600.000}}],"sensors":[{"sensor":"pressure","coverage":"complete","known_percent":100.00,"average":121.3444,"min":120,"max":140,"gaps":[]}],"quality":{"verdict":"fail","good_grams":2798,"out_grams":202,"unknown_grams":0,"findings":[{"name":"pressure","problem":"high","from_gram":1000,"to_gram":1202}]}}
{"type":"waste","outlet":"pipe","start":"2027-01-08T07:30:00Z","end":"2027-01-08T08:00:00Z","grams":3000}
{"type":"total","outlet":"pipe","start":"2027-01-08T06:00:00Z","end":"2027-01-08T08:00:00Z","grams":12000,"spool_grams":6000,"waste_grams":6000}
