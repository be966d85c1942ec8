#!/bin/sh
# Runs the built program, $PROGRAM, on a 50-part station, in which an alarm watches the
# pumps of sixteen lines. All 65,535 plans have to take under a minute, however its top is written.
set -eu

# Takes the inputs of the top event, and how many lines have to fail.
station() {
  echo "top stop  gate stop = any of $1
    gate unnoticed = all of tripped, alarm, operator
    gate tripped = any of $(seq -s, -f pump%.0f 16)
    gate too_few = $2 of $(seq -s, -f line%.0f 16)
    part alarm = chance 1e-3  part operator = chance 0.1"
  for i in $(seq 16); do
    echo "gate line$i = any of pump$i, valve$i, starter$i
      part pump$i = chance ${i}e-3  part valve$i = chance 1e-3  part starter$i = chance 1e-3
      upgrade \"Overhaul $i\" costs 1 { part pump$i = chance 1e-4 }"
  done
}

# Takes the same, and prints the report.
report() {
  station "$1" "$2" | timeout 60 "$PROGRAM" - -n 0 --budget 16 ||
    { echo "any of $1, with $2 of the lines: no report within a minute" >&2; exit 1; }
}

for needed in 4 5; do
  report 'unnoticed, too_few' "$needed" > alarm_first
  report 'too_few, unnoticed' "$needed" > lines_first
  diff alarm_first lines_first
  grep -qF "%)  $(seq -s ' + ' -f 'Overhaul %.0f' 16)" alarm_first
done
