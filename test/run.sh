#!/bin/sh
# Runs the built program, $PROGRAM, with a pipe as an input and a full disk as its output.
set -eu

echo '{"stages": [{"name": "pipe", "capacity_kg": 1}]}' > line.json
cat > flows.csv <<END
time,outlet,kg_per_hour
2027-01-08T06:00:00Z,pipe,12
2027-01-08T08:00:00Z,pipe,0
END
cat > windings.csv <<END
spool,outlet,start,end
S1,pipe,2027-01-08T06:30:00Z,2027-01-08T08:00:00Z
END

cat flows.csv | "$PROGRAM" --line line.json --flows /dev/stdin --windings windings.csv > out
grep -qF '"grams":24000,"spool_grams":18000,"waste_grams":6000' out

code=0
"$PROGRAM" --line line.json --flows flows.csv --windings windings.csv > /dev/full || code=$?
test "$code" = 3
