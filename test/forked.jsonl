{"type":"waste","outlet":"a","start":"1970-01-01T00:00:00Z","end":"1970-01-01T00:01:10Z","grams":70}
{"type":"waste","outlet":"b","start":"1970-01-01T00:00:00Z","end":"1970-01-01T00:02:00Z","grams":120}
{"type":"spool","spool":"S1","outlet":"a","start":"1970-01-01T00:01:10Z","end":"1970-01-01T00:01:40Z","grams":30,"is_whole":true}
{"type":"total","outlet":"a","start":"1970-01-01T00:00:00Z","end":"1970-01-01T00:02:00Z","grams":100,"spool_grams":30,"waste_grams":70}
{"type":"total","outlet":"b","start":"1970-01-01T00:00:00Z","end":"1970-01-01T00:02:00Z","grams":120,"spool_grams":0,"waste_grams":120}
