{"type":"waste","outlet":"a","start":"2027-01-08T06:00:00Z","end":"2027-01-08T06:30:00Z","grams":3000}
{"type":"waste","outlet":"b","start":"2027-01-08T06:00:00Z","end":"2027-01-08T07:10:00Z","grams":7000}
{"type":"spool","spool":"A1","outlet":"a","start":"2027-01-08T06:30:00Z","end":"2027-01-08T07:00:00Z","grams":0,"is_whole":true,"stages":[{"stage":"a","traced_percent":0.00,"entered":null,"left":null,"stay_seconds":null}],"sensors":[{"sensor":"pressure","coverage":"unknown","known_percent":0.00,"average":null,"min":null,"max":null,"gaps":[]}],"quality":{"verdict":"unknown","good_grams":0,"out_grams":0,"unknown_grams":0,"findings":[]}}
{"type":"spool","spool":"A2","outlet":"a","start":"2027-01-08T07:00:00Z","end":"2027-01-08T08:00:00Z","grams":6000,"is_whole":false,"stages":[{"stage":"a","traced_percent":100.00,"entered":{"first":"2027-01-08T06:20:00Z","last":"2027-01-08T07:50:00Z"},"left":{"first":"2027-01-08T07:00:00Z","last":"2027-01-08T08:00:00Z"},"stay_seconds":{"min":600.000,"average":900.000,"max":2400.000}}],"sensors":[{"sensor":"pressure","coverage":"complete","known_percent":100.00,"average":120,"min":120,"max":120,"gaps":[]}],"quality":{"verdict":"unknown","good_grams":6000,"out_grams":0,"unknown_grams":0,"findings":[]}}
{"type":"spool","spool":"B1","outlet":"b","start":"2027-01-08T07:10:00Z","end":"2027-01-08T08:00:00Z","grams":5000,"is_whole":true,"stages":[{"stage":"b","traced_percent":100.00,"entered":{"first":"2027-01-08T07:00:00Z","last":"2027-01-08T07:50:00Z"},"left":{"first":"2027-01-08T07:10:00Z","last":"2027-01-08T08:00:00Z"},"stay_seconds":{"min":600.000,"average":600.000,"max":600.000}}],"sensors":[]}
{"type":"total","outlet":"a","start":"2027-01-08T06:00:00Z","end":"2027-01-08T08:00:00Z","grams":9000,"spool_grams":6000,"waste_grams":3000}
{"type":"total","outlet":"b","start":"2027-01-08T06:00:00Z","end":"2027-01-08T08:00:00Z","grams":12000,"spool_grams":5000,"waste_grams":7000}
