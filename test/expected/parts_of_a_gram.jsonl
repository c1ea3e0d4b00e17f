{"type":"spool","spool":"S1","outlet":"pipe","start":"2027-01-08T06:00:00Z","end":"2027-01-08T06:20:00Z","grams":33,"is_whole":false,"stages":[{"stage":"pipe","traced_percent":70.00,"entered":{"first":"2027-01-08T06:00:00Z","last":"2027-01-08T06:14:00Z"},"left":{"first":"2027-01-08T06:00:00Z","last":"2027-01-08T06:20:00Z"},"stay_seconds":{"min":360.000,"average":360.000,"max":360.000}}],"sensors":[]}
{"type":"spool","spool":"S2","outlet":"pipe","start":"2027-01-08T06:20:00Z","end":"2027-01-08T06:40:00Z","grams":33,"is_whole":true,"stages":[{"stage":"pipe","traced_percent":100.00,"entered":{"first":"2027-01-08T06:14:00Z","last":"2027-01-08T06:34:00Z"},"left":{"first":"2027-01-08T06:20:00Z","last":"2027-01-08T06:40:00Z"},"stay_seconds":{"min":360.000,"average":360.000,"max":360.000}}],"sensors":[]}
{"type":"spool","spool":"S3","outlet":"pipe","start":"2027-01-08T06:40:00Z","end":"2027-01-08T07:00:00Z","grams":34,"is_whole":true,"stages":[{"stage":"pipe","traced_percent":100.00,"entered":{"first":"2027-01-08T06:34:00Z","last":"2027-01-08T06:54:00Z"},"left":{"first":"2027-01-08T06:40:00Z","last":"2027-01-08T07:00:00Z"},"stay_seconds":{"min":360.000,"average":360.000,"max":360.000}}],"sensors":[]}
{"type":"total","outlet":"pipe","start":"2027-01-08T06:00:00Z","end":"2027-01-08T07:00:00Z","grams":100,"spool_grams":100,"waste_grams":0}
