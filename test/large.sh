#!/bin/sh
# Runs the built program, $PROGRAM, on a survey of real size and at the limits of its numbers.
set -eu

expect_line() {
  grep -qxF -- "$1" out || { echo "expected '$1', but got: $(tail -n 9 out)"; exit 1; }
}

# A million level cells, with one rock in the middle.
awk 'BEGIN {
  for (y = 0; y < 1001; y++) {
    for (x = 0; x < 1001; x++) printf "%d ", (x == 500 && y == 500) ? 301 : 0
    print ""
  }
}' > field
cat > lander.json <<'END'
{"cell_size": 100, "max_tilt": {"rise": 176, "run": 1000}, "belly_height": 500, "min_clearance": 200,
 "belly": [[-12, -12], [12, -12], [12, 12], [-12, 12]],
 "headings": [{"name": "0", "feet": [[0, -25], [25, 0], [0, 25], [-25, 0]]},
              {"name": "45", "feet": [[18, -18], [18, 18], [-18, 18], [-18, -18]]}]}
END
"$PROGRAM" field lander.json > out
expect_line 'C     625 too little clearance'                       # 25 * 25
expect_line '?   97600 unknown ground under a foot or the belly'   # 1001 * 1001 - 951 * 951

# On the diagonal, this is 272 from the unknown border and 192 * sqrt(2) from the rock's square.
expect_line 'best site: 296,296'

# The widest lander, on a slope of exactly 1 in 1 from the lowest height to the highest.
awk 'BEGIN {
  for (y = -1000; y <= 1000; y++) {
    for (x = -1000; x <= 1000; x++) printf "%d ", x * 1000000
    print ""
  }
}' > ramp
corners='[[-1000, -1000], [1000, -1000], [1000, 1000], [-1000, 1000]]'
cat > widest.json <<END
{"cell_size": 1000000, "max_tilt": {"rise": 1000000, "run": 1000000},
 "belly_height": 1000000000, "min_clearance": 1000000000,
 "belly": $corners, "headings": [{"name": "0", "feet": $corners}]}
END
"$PROGRAM" ramp widest.json > out
expect_line 'best site: 1000,1000'

sed 's/"rise": 1000000/"rise": 999999/' widest.json > stricter.json
code=0
"$PROGRAM" ramp stricter.json --site 1000,1000 > out || code=$?
[ "$code" = 1 ]
expect_line 'site 1000,1000: too much tilt'
