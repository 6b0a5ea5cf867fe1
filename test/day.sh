#!/bin/sh
# Runs the built program, $PROGRAM, on an 18-hour day, from a file and from a pipe.
set -eu

study() { "$PROGRAM" "$1" --coast coast.log --teeth 60-2 --order 1-5-3-6-2-4; }

python3 "$(dirname "$0")/day.py"
trap 'rm run.log' EXIT

cat > expected <<'END'
Cycles: 542380 valid, 320 discarded for a wrong tooth count
Firings: 3254280
  652 not judged at an end of the recording, or beside a discarded cycle
  355766 not judged while the engine wasn't pushing
  3 not judged where the push was too small beside the noise
  26816 not judged while the load was changing quickly

Cylinder  Share  Strength  Judged  Missed  Verdict
1         17.2%      100%  478637       0  ok
2         17.3%      101%  478915       0  ok
3         14.0%       81%  478160       0  is steadily weak
4         17.0%       99%  478639    6904  misses occasionally
5         17.2%      100%  478913       0  ok
6         17.4%      101%  477779       0  ok

Cylinder  Speed (rpm)  Judged  Missed
4           1100-1199   40984     862
4           1200-1299   59116     918
4           1300-1399   72981    2373
4           1400-1499   83672    1996
4           1500-1599   16718     485
4           1600-1699   11162     270

Cylinder 3 is steadily weak.
Cylinder 4 misses occasionally.
END
study run.log | diff expected -
cat run.log | study /dev/stdin | diff expected -

# Cylinder 4 keeps its own rows of that report, and no others.
sed -e '/^[12356] /d' -e '/^Cylinder 3/d' expected > one
echo 'At least one other cylinder is faulty.' >> one
"$PROGRAM" run.log --coast coast.log --teeth 60-2 --order 1-5-3-6-2-4 --cylinder 4 | diff one -

search() { "$PROGRAM" "$1" --teeth 60-2 --order 1-5-3-6-2-4; }

# None of the day's stops or changes of gear passes for a coast.
status=0
search run.log > report 2> message || status=$?
test "$status" = 1
test ! -s report
grep -q 'run.log: no coast was found' message

# A rev at the end of the day is found, and gives the same report as its cycles do alone.
cat rev.log >> run.log
awk '/M/ && ++cycle == 93 { print; exit } cycle >= 61' rev.log > coast.log
echo 'Coast: valid cycles 542441-542472, from 2134 to 958 rpm' > expected
study run.log >> expected
search run.log | diff expected -
cat run.log | search /dev/stdin | diff expected -
