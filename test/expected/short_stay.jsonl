{"type":"waste","outlet":"dryer","start":"2027-01-08T06:00:00Z","end":"2027-01-08T06:30:00Z","grams":3000}
{"type":"spool","spool":"S1","outlet":"dryer","start":"2027-01-08T06:30:00Z","end":"2027-01-08T07:30:00Z","grams":6000,"is_whole":true,"stages":[{"stage":"dryer","traced_percent":50.00,"entered":{"first":"2027-01-08T06:00:00Z","last":"2027-01-08T06:30:00Z"},"left":{"first":"2027-01-08T06:30:00Z","last":"2027-01-08T07:30:00Z"},"stay_seconds":{"min":3600.000,"average":3600.000,"max":3600.000}}],"sensors":[],"quality":{"verdict":"unknown","good_grams":3000,"out_grams":0,"unknown_grams":3000,"findings":[{"name":"dryer","problem":"unknown_stay","from_gram":0,"to_gram":3000}]}}
{"type":"spool","spool":"S2","outlet":"dryer","start":"2027-01-08T07:30:00Z","end":"2027-01-08T08:00:00Z","grams":3000,"is_whole":true,"stages":[{"stage":"dryer","traced_percent":100.00,"entered":{"first":"2027-01-08T06:30:00Z","last":"2027-01-08T07:00:00Z"},"left":{"first":"2027-01-08T07:30:00Z","last":"2027-01-08T08:00:00Z"},"stay_seconds":{"min":3600.000,"average":3600.000,"max":3600.000}}],"sensors":[],"quality":{"verdict":"pass","good_grams":3000,"out_grams":0,"unknown_grams":0,"findings":[]}}
{"type":"spool","spool":"S3","outlet":"dryer","start":"2027-01-08T08:00:00Z","end":"2027-01-08T08:45:00Z","grams":9000,"is_whole":true,"stages":[{"stage":"dryer","traced_percent":100.00,"entered":{"first":"2027-01-08T07:00:00Z","last":"2027-01-08T08:15:00Z"},"left":{"first":"2027-01-08T08:00:00Z","last":"2027-01-08T08:45:00Z"},"stay_seconds":{"min":1800.000,"average":2400.000,"max":3600.000}}],"sensors":[],"quality":{"verdict":"fail","good_grams":3000,"out_grams":6000,"unknown_grams":0,"findings":[{"name":"dryer","problem":"short_stay","from_gram":3000,"to_gram":9000}]}}
{"type":"waste","outlet":"dryer","start":"2027-01-08T08:45:00Z","end":"2027-01-08T09:00:00Z","grams":3000}
{"type":"total","outlet":"dryer","start":"2027-01-08T06:00:00Z","end":"2027-01-08T09:00:00Z","grams":24000,"spool_grams":18000,"waste_grams":6000}
