#!/bin/sh
# Runs the built program, $PROGRAM, on about an hour of driving, with and without the marker, and on
# the rev that README.md shows.
set -eu

study() { "$PROGRAM" "$1" --coast coast.log --teeth 60 --order 1-5-3-6-2-4; }

python3 "$(dirname "$0")/demo.py" 36000

study run.log > report
cat > expected <<'END'
Cycles: 36000 valid, 0 discarded for a wrong tooth count
Firings: 216000
Cylinder 3 is steadily weak.
Cylinder 4 misses occasionally.
END
grep -E '^(Cycles|Firings)|\.$' report | diff expected -

grep -v M run.log > unmarked.log
study unmarked.log > report
cat > expected <<'END'
One cylinder is steadily weak.
One cylinder misses occasionally.
Without the cycle marker, there's no telling which cylinder is which.
END
grep '\.$' report | diff expected -

status=0
"$PROGRAM" run.log --coast coast.log --teeth 60 --order 1-3-4-2 > report 2> message || status=$?
test "$status" = 1
test ! -s report
grep -q 'Check --order' message

"$PROGRAM" rev.log --teeth 60 --order 1-5-3-6-2-4 > report
cat > expected <<'END'
Coast: valid cycles 91-124, from 2177 to 927 rpm
Cylinder 3 is steadily weak.
Cylinder 4 misses occasionally.
END
grep -E '^Coast|\.$' report | diff expected -

"$PROGRAM" rev.log --teeth 60 --order 1-5-3-6-2-4 --cylinder 3 > report
cat > expected <<'END'
Cylinder  Share  Strength  Judged  Missed  Verdict
3         14.2%       82%     130       0  is steadily weak

Cylinder 3 is steadily weak.
At least one other cylinder is faulty.
END
sed '1,/^$/d' report | diff expected -
