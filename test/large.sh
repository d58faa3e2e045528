#!/bin/sh
# Runs the built program, $PROGRAM, on a survey of real size and at the limits of its numbers.
set -eu

expect_line() {
  grep -qxF -- "$1" out || { echo "expected '$1', but got: $(tail -n 9 out)"; exit 1; }
}

expect_refusal() {
  message=$1
  shift
  code=0
  "$PROGRAM" "$@" > out 2> err || code=$?
  [ "$code" = 2 ] && [ ! -s out ] && grep -qF -- "$message" err ||
    { echo "expected '$message', but got exit code $code: $(cat err)"; exit 1; }
}

# A million level cells, with one rock in the middle.
awk 'BEGIN {
  for (y = 0; y < 1001; y++) {
    for (x = 0; x < 1001; x++) printf "%d ", (x == 500 && y == 500) ? 301 : 0
    print ""
  }
}' > field
cat > lander.json <<'END'
{"cell_size": 100, "max_tilt": {"rise": 176, "run": 1000}, "belly_height": 500, "min_clearance": 200,
 "belly": [[-12, -12], [12, -12], [12, 12], [-12, 12]], "shared_belly": true,
 "headings": [{"name": "0", "feet": [[0, -25], [25, 0], [0, 25], [-25, 0]]},
              {"name": "45", "feet": [[18, -18], [18, 18], [-18, 18], [-18, -18]]}]}
END
"$PROGRAM" field lander.json > out
expect_line 'C     625 too little clearance'                       # 25 * 25
expect_line '?   97600 unknown ground under a foot or the belly'   # 1001 * 1001 - 951 * 951

# On the diagonal, this is 272 from the unknown border and 192 * sqrt(2) from the rock's square.
expect_line 'best site: 296,296'

# The same ground in meters, with all nine places, gets the same report.
mv out saved
sed 's/0 /0.000000000 /g; s/301 /0.301000000 /' field > meters
"$PROGRAM" meters lander.json --height-unit 1000 > out
cmp out saved

# So does a spreadsheet's copy, until its last cell is left empty.
tr ' ' '\t' < field > sheet
"$PROGRAM" sheet lander.json > out
cmp out saved
sed '$s/0\t$/\t/' sheet > gappy
expect_refusal 'line 1001, value 1001: is an empty cell' gappy lander.json

# That report, as an onboard map, is right about every site.
"$PROGRAM" field lander.json --onboard saved --chosen 296,296 > out
expect_line 'x   98225 unsafe, and rejected'                       # 97600 + 625
expect_line 'worst miss: none'
expect_line 'chosen site: 296,296 (safe, squared distance 73728)'  # 2 * 192 * 192

# A second map after it is refused, at the line after its 1001 rows and 9 other lines.
cat saved saved > twice
expect_refusal 'twice: line 1011:' field lander.json --onboard twice

# In the largest cells, rejecting the first takes every safe site with it.
printf 'XX\nXX\n' > rejects
"$PROGRAM" field lander.json --onboard rejects --scale 1000 > out
expect_line '-  903776 safe, but rejected with an unsafe site'     # 951 * 951 - 625

# With everything accepted, the rock is the worst miss, 501 from the edge.
printf '..\n..\n' > accepts
code=0
"$PROGRAM" field lander.json --onboard accepts --scale 1000 > out || code=$?
[ "$code" = 1 ]
expect_line 'worst miss: 500,500 (too little clearance, squared distance 251001)'

# As a no-data number, the last of 10,001, the rock is a gap. It's also under the feet at 8 sites.
"$PROGRAM" field lander.json $(seq -f '--no-data -%g' 10000) --no-data 301 > out
expect_line 'C       0 too little clearance'
expect_line '?   98233 unknown ground under a foot or the belly'   # 97600 + 625 + 8

# In meters, those numbers can have a point.
mv out saved
"$PROGRAM" meters lander.json $(seq -f '--no-data -%g.9' 10000) --no-data 0.301 --height-unit 1000 > out
cmp out saved

# The widest lander, on a slope of exactly 1 in 1 from the lowest height to the highest.
awk 'BEGIN {
  for (y = -1000; y <= 1000; y++) {
    for (x = -1000; x <= 1000; x++) printf "%d ", x * 1000000
    print ""
  }
}' > ramp
corners='[[-1000, -1000], [1000, -1000], [1000, 1000], [-1000, 1000]]'
cat > widest.json <<END
{"cell_size": 1000000, "max_tilt": {"rise": 1000000, "run": 1000000},
 "belly_height": 1000000000, "min_clearance": 1000000000,
 "belly": $corners, "headings": [{"name": "0", "feet": $corners}]}
END
"$PROGRAM" ramp widest.json > out
expect_line 'best site: 1000,1000'

# In the largest unit, the same ramp runs from -1000 to 1000.
mv out saved
sed 's/000000 /.0 /g' ramp > short-ramp
"$PROGRAM" short-ramp widest.json --height-unit 1000000 > out
cmp out saved

sed 's/"rise": 1000000/"rise": 999999/' widest.json > stricter.json
code=0
"$PROGRAM" ramp stricter.json --site 1000,1000 > out || code=$?
[ "$code" = 1 ]
expect_line 'site 1000,1000: too much tilt'

# A lopsided stance of the greatest reach, with its feet on the highest and lowest ground. Cells one
# unit wide make the tilt as steep as it can be. The figures were worked out in exact fractions.
awk 'BEGIN {
  feet["-1000,-997"] = 1000000000; feet["991,-1000"] = -1000000000
  feet["1000,983"] = 999999999; feet["-977,1000"] = -999999993
  for (y = -1000; y <= 1000; y++) {
    for (x = -1000; x <= 1000; x++) printf "%d ", ((x "," y) in feet) ? feet[x "," y] : 0
    print ""
  }
}' > rough
cat > lopsided.json <<END
{"cell_size": 1, "max_tilt": {"rise": 1000000, "run": 1000000},
 "belly_height": 1000000000, "min_clearance": 0, "belly": $corners,
 "headings": [{"name": "0", "feet": [[-1000, -997], [991, -1000], [1000, 983], [-977, 1000]]}]}
END
code=0
"$PROGRAM" rough lopsided.json --site 1000,1000 > out || code=$?
[ "$code" = 1 ]
expect_line 'site 1000,1000: too much tilt and too little clearance'
expect_line '    tilt 1425528.1864, at most 1000000/1000000: FAILS'
expect_line '    clearance -23067214.0521 over 0,2000, at least 0: FAILS'
expect_line '    tilt 1425629.2881, at most 1000000/1000000: FAILS'
expect_line '    clearance -9026944.0604 over 2000,0, at least 0: FAILS'
