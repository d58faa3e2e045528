#!/bin/sh
# Tests the output and exit codes of the built program, $PROGRAM. It runs in an empty folder.
set -eu
. "$(dirname "$0")/helpers.sh"

cat > lander.json <<'END'
{"cell_size": 100, "max_tilt": {"rise": 1, "run": 10}, "belly_height": 50, "min_clearance": 20,
 "belly": [[-1, -1], [1, -1], [1, 1], [-1, 1]],
 "headings": [{"name": "north", "feet": [[-1, -1], [1, -1], [1, 1], [-1, 1]]}]}
END

printf '0 0 0\n0 30 0\n0 0 0\n' > low-rock
expect_exit 0 "$PROGRAM" low-rock lander.json
expect_text out '?.?'

printf '0 0 0\n0 31 0\n0 0 0\n' | expect_exit 1 "$PROGRAM" - lander.json
expect_text out '?C?'

expect_exit 2 "$PROGRAM" missing lander.json
expect_text err 'no such file or folder'

expect_exit 0 "$PROGRAM" --help
expect_text out usage

to_full_disk() { "$@" > /dev/full; }

expect_exit 3 to_full_disk "$PROGRAM" --help
expect_text err 'the output is incomplete'
