#!/bin/sh
# Runs the built program, $PROGRAM, at the limits of its numbers. The checks share only the files
# that are made here at the top, and never change them.
set -eu
. "$(dirname "$0")/helpers.sh"

# A slope of exactly 1 in 1 from the lowest height to the highest, and the widest lander.
awk 'BEGIN {
  for (y = -1000; y <= 1000; y++) {
    for (x = -1000; x <= 1000; x++) printf "%d ", x * 1000000
    print ""
  }
}' > ramp
corners='[[-1000, -1000], [1000, -1000], [1000, 1000], [-1000, 1000]]'
cat > widest.json <<END
{"cell_size": 1000000, "max_tilt": {"rise": 1000000, "run": 1000000},
 "belly_height": 1000000000, "min_clearance": 1000000000,
 "belly": $corners, "headings": [{"name": "0", "feet": $corners}]}
END

exactly_the_limits_pass_in_either_unit() {
  expect_exit 0 "$PROGRAM" ramp widest.json
  expect_line 'best site: 1000,1000'

  # In the largest unit, the same ramp runs from -1000 to 1000.
  mv out ramp-report
  sed 's/000000 /.0 /g' ramp > short-ramp
  expect_exit 0 "$PROGRAM" short-ramp widest.json --height-unit 1000000
  cmp out ramp-report
}

a_millionth_too_much_tilt_fails() {
  sed 's/"rise": 1000000/"rise": 999999/' widest.json > stricter.json
  expect_exit 1 "$PROGRAM" ramp stricter.json --site 1000,1000
  expect_line 'site 1000,1000: too much tilt'
}

# Lopsided feet of the greatest reach stand on the highest and lowest ground. Cells one unit wide
# make the tilt as steep as it can be. The figures were worked out in exact fractions.
steepest_working_is_exact() {
  awk 'BEGIN {
    feet["-1000,-997"] = 1000000000; feet["991,-1000"] = -1000000000
    feet["1000,983"] = 999999999; feet["-977,1000"] = -999999993
    for (y = -1000; y <= 1000; y++) {
      for (x = -1000; x <= 1000; x++) printf "%d ", ((x "," y) in feet) ? feet[x "," y] : 0
      print ""
    }
  }' > rough
  cat > lopsided.json <<END
{"cell_size": 1, "max_tilt": {"rise": 1000000, "run": 1000000},
 "belly_height": 1000000000, "min_clearance": 0, "belly": $corners,
 "headings": [{"name": "0", "feet": [[-1000, -997], [991, -1000], [1000, 983], [-977, 1000]]}]}
END
  expect_exit 1 "$PROGRAM" rough lopsided.json --site 1000,1000
  expect_line 'site 1000,1000: too much tilt and too little clearance'
  expect_line '    tilt 1425528.1864, at most 1000000/1000000: FAILS'
  expect_line '    clearance -23067214.0521 over 0,2000, at least 0: FAILS'
  expect_line '    tilt 1425629.2881, at most 1000000/1000000: FAILS'
  expect_line '    clearance -9026944.0604 over 2000,0, at least 0: FAILS'
}

exactly_the_limits_pass_in_either_unit
a_millionth_too_much_tilt_fails
steepest_working_is_exact
