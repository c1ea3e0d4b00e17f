{"type":"waste","outlet":"a","start":"1970-01-01T00:00:00Z","end":"1970-01-01T00:01:10Z","grams":70}
{"type":"waste","outlet":"b","start":"1970-01-01T00:00:00Z","end":"1970-01-01T00:02:00Z","grams":120}
{"type":"spool","spool":"S1","outlet":"a","start":"1970-01-01T00:01:10Z","end":"1970-01-01T00:01:40Z","grams":30,"is_whole":true,"stages":[{"stage":"dryer","traced_percent":100.00,"entered":{"first":"1970-01-01T00:00:10Z","last":"1970-01-01T00:00:40Z"},"left":{"first":"1970-01-01T00:01:00Z","last":"1970-01-01T00:01:30Z"},"stay_seconds":{"min":50.000,"average":50.000,"max":50.000}},{"stage":"a","traced_percent":100.00,"entered":{"first":"1970-01-01T00:01:00Z","last":"1970-01-01T00:01:30Z"},"left":{"first":"1970-01-01T00:01:10Z","last":"1970-01-01T00:01:40Z"},"stay_seconds":{"min":10.000,"average":10.000,"max":10.000}}],"sensors":[{"sensor":"moisture","coverage":"complete","known_percent":100.00,"average":45,"min":30,"max":60,"gaps":[]},{"sensor":"heat","coverage":"unknown","known_percent":0.00,"average":null,"min":null,"max":null,"gaps":[{"last_reading":"1970-01-01T00:00:00Z","next_reading":null}]},{"sensor":"pressure","coverage":"partial","known_percent":20.00,"average":8,"min":8,"max":9,"gaps":[{"last_reading":"1970-01-01T00:01:16Z","next_reading":null}]}]}
{"type":"total","outlet":"a","start":"1970-01-01T00:00:00Z","end":"1970-01-01T00:02:00Z","grams":100,"spool_grams":30,"waste_grams":70}
{"type":"total","outlet":"b","start":"1970-01-01T00:00:00Z","end":"1970-01-01T00:02:00Z","grams":120,"spool_grams":0,"waste_grams":120}
