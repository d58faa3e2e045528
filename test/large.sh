#!/bin/sh
# Runs the built program, $PROGRAM, on a survey of real size. The checks share only the files that
# are made here at the top, and never change them.
set -eu
. "$(dirname "$0")/helpers.sh"

# A million level cells, with one rock in the middle, and the same in meters with all nine places.
awk 'BEGIN {
  for (y = 0; y < 1001; y++) {
    for (x = 0; x < 1001; x++) printf "%d ", (x == 500 && y == 500) ? 301 : 0
    print ""
  }
}' > field
sed 's/0 /0.000000000 /g; s/301 /0.301000000 /' field > meters
cat > lander.json <<'END'
{"cell_size": 100, "max_tilt": {"rise": 176, "run": 1000}, "belly_height": 500, "min_clearance": 200,
 "belly": [[-12, -12], [12, -12], [12, 12], [-12, 12]], "shared_belly": true,
 "headings": [{"name": "0", "feet": [[0, -25], [25, 0], [0, 25], [-25, 0]]},
              {"name": "45", "feet": [[18, -18], [18, 18], [-18, 18], [-18, -18]]}]}
END
expect_exit 0 "$PROGRAM" field lander.json
mv out field-report

report_finds_the_rock() {
  cp field-report out
  expect_line 'C     625 too little clearance'                       # 25 * 25
  expect_line '?   97600 unknown ground under a foot or the belly'   # 1001 * 1001 - 951 * 951

  # On the diagonal, this is 272 from the unknown border and 192 * sqrt(2) from the rock's square.
  expect_line 'best site: 296,296'
}

meters_get_the_same_report() {
  expect_exit 0 "$PROGRAM" meters lander.json --height-unit 1000
  cmp out field-report
}

spreadsheet_gets_the_same_report_until_a_cell_is_empty() {
  tr ' ' '\t' < field > sheet
  expect_exit 0 "$PROGRAM" sheet lander.json
  cmp out field-report

  sed '$s/0\t$/\t/' sheet > last-cell-empty
  expect_refusal 'line 1001, value 1001: is an empty cell' "$PROGRAM" last-cell-empty lander.json
}

saved_report_is_right_about_every_site() {
  expect_exit 0 "$PROGRAM" field lander.json --onboard field-report --chosen 296,296
  expect_line 'x   98225 unsafe, and rejected'                       # 97600 + 625
  expect_line 'worst miss: none'
  expect_line 'chosen site: 296,296 (safe, squared distance 73728)'  # 2 * 192 * 192
}

# It begins after the first map's 1001 rows and 9 other lines.
second_onboard_map_is_refused() {
  cat field-report field-report > twice
  expect_refusal 'twice: line 1011:' "$PROGRAM" field lander.json --onboard twice
}

# At the largest scale, every safe site is in the first cell, with unsafe ones.
rejecting_the_largest_cell_is_no_false_alarm() {
  printf 'XX\nXX\n' > rejects
  expect_exit 0 "$PROGRAM" field lander.json --onboard rejects --scale 1000
  expect_line '-  903776 safe, but rejected with an unsafe site'     # 951 * 951 - 625
}

# The rock is the worst miss, 501 from the edge.
accepting_everything_misses_the_rock() {
  printf '..\n..\n' > accepts
  expect_exit 1 "$PROGRAM" field lander.json --onboard accepts --scale 1000
  expect_line 'worst miss: 500,500 (too little clearance, squared distance 251001)'
}

# As a no-data number, the rock is a gap. It's also under the feet at 8 sites.
last_of_10001_no_data_numbers_counts() {
  expect_exit 0 "$PROGRAM" field lander.json $(seq -f '--no-data -%g' 10000) --no-data 301
  expect_line 'C       0 too little clearance'
  expect_line '?   98233 unknown ground under a foot or the belly'   # 97600 + 625 + 8

  # In meters, those numbers can have a point.
  mv out gap-report
  expect_exit 0 "$PROGRAM" meters lander.json --height-unit 1000 \
    $(seq -f '--no-data -%g.9' 10000) --no-data 0.301
  cmp out gap-report
}

report_finds_the_rock
meters_get_the_same_report
spreadsheet_gets_the_same_report_until_a_cell_is_empty
saved_report_is_right_about_every_site
second_onboard_map_is_refused
rejecting_the_largest_cell_is_no_false_alarm
accepting_everything_misses_the_rock
last_of_10001_no_data_numbers_counts
