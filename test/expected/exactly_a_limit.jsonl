{"type":"waste","outlet":"pipe","start":"2027-01-08T06:00:00Z","end":"2027-01-08T06:30:00Z","grams":3000}
{"type":"spool","spool":"S1","outlet":"pipe","start":"2027-01-08T06:30:00Z","end":"2027-01-08T07:00:00Z","grams":3000,"is_whole":true,"stages":[{"stage":"pipe","traced_percent":100.00,"entered":{"first":"2027-01-08T06:20:00Z","last":"2027-01-08T06:50:00Z"},"left":{"first":"2027-01-08T06:30:00Z","last":"2027-01-08T07:00:00Z"},"stay_seconds":{"min":600.000,"average":600.000,"max":600.000}}],"sensors":[{"sensor":"pressure","coverage":"complete","known_percent":100.00,"average":120.1,"min":110.1,"max":130.1,"gaps":[]},{"sensor":"spare","coverage":"unknown","known_percent":0.00,"average":null,"min":null,"max":null,"gaps":[{"last_reading":"2027-01-08T06:00:00Z","next_reading":null}]}],"quality":{"verdict":"pass","good_grams":3000,"out_grams":0,"unknown_grams":0,"findings":[]}}
{"type":"spool","spool":"S2","outlet":"pipe","start":"2027-01-08T07:00:00Z","end":"2027-01-08T07:30:00Z","grams":3000,"is_whole":true,"stages":[{"stage":"pipe","traced_percent":100.00,"entered":{"first":"2027-01-08T06:50:00Z","last":"2027-01-08T07:20:00Z"},"left":{"first":"2027-01-08T07:00:00Z","last":"2027-01-08T07:30:00Z"},"stay_seconds":{"min":600.000,"average":600.000,"max":600.000}}],"sensors":[{"sensor":"pressure","coverage":"complete","known_percent":100.00,"average":123.3667,"min":110,"max":140,"gaps":[]},{"sensor":"spare","coverage":"unknown","known_percent":0.00,"average":null,"min":null,"max":null,"gaps":[{"last_reading":"2027-01-08T06:00:00Z","next_reading":null}]}],"quality":{"verdict":"fail","good_grams":1500,"out_grams":1500,"unknown_grams":0,"findings":[{"name":"pressure","problem":"high","from_gram":0,"to_gram":1000},{"name":"pressure","problem":"low","from_gram":2000,"to_gram":2500}]}}
{"type":"waste","outlet":"pipe","start":"2027-01-08T07:30:00Z","end":"2027-01-08T08:00:00Z","grams":3000}
{"type":"total","outlet":"pipe","start":"2027-01-08T06:00:00Z","end":"2027-01-08T08:00:00Z","grams":12000,"spool_grams":6000,"waste_grams":6000}
