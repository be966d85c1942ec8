#!/bin/sh
# Runs the built program, $PROGRAM, on stations with the most parts that it allows, and beyond.
set -eu
. "$(dirname "$0")/helpers.sh"

# Prints the names of the first $1 parts.
names() { seq -s ', ' -f 'p%.0f' "$1"; }

# Writes a station with $1 parts and the gates $2 to the file in. Its upgrade is to one of the last
# parts, so that comparing the two designs recurses as deeply as it can.
station() {
  {
    echo "top stopped $2"
    seq -f 'part p%.0f = chance 1e-9' "$1"
    echo "upgrade \"Better\" { part p$(($1 - 1)) = chance 5e-10 }"
  } > in
}

# Takes the message, and then any options.
expect_too_large() {
  message=$1
  shift
  code=0
  timeout 60 "$PROGRAM" in "$@" > out 2> err || code=$?
  test "$code" = 3
  test ! -s out
  expect_text err "$message"
}

station 10000 "gate stopped = any of $(names 10000)"
"$PROGRAM" in -n 10000 > out
expect_text out 'stops: 1.000e-5'
expect_text out '(all 10000)'
expect_text out '-5.000e-10 (<0.1%)'

station 10000 "gate stopped = all of $(names 10000)"
"$PROGRAM" in > out
expect_text out 'stops: 1.000e-90000'
expect_text out '-5.000e-90001 (50.0%)'

"$PROGRAM" in $(seq -f '--down p%.0f' 9998) > out
expect_text out 'Down for repair: p1, p10, p100, p1000, p1001, '
expect_text out '2  1.000e-18    p10000, p9999'
expect_text out '-5.000e-19 (50.0%)'

"$PROGRAM" in $(seq -f '--down p%.0f' 10000) > out
expect_text out 'The parts that are down stop it by themselves.'
expect_text out '1.000e0      none'

# Joining two gates over the same parts recurses through every level of both.
station 10000 "gate stopped = all of a, b gate a = any of $(names 9999) gate b = 2 of $(names 10000)"
"$PROGRAM" in > out
expect_text out 'stops: 4.999e-11'
expect_text out '(20 of 49995000)'

"$PROGRAM" in --down p10000 > out
expect_text out 'stops: 9.999e-6'
expect_text out '(20 of 9999)'

station 10000 "gate stopped = 5000 of $(names 10000)"
expect_too_large 'more than 2,000,000 entries'

station 10001 "gate stopped = any of $(names 10001)"
expect_too_large 'more than 10,000 parts'

# Writes a station that needs 25 of its $1 parts to fail. The first $2 have an upgrade that costs 1.
station_with_costs() {
  {
    echo "top stopped gate stopped = 25 of $(names "$1")"
    for n in $(seq "$1"); do echo "part p$n = rate ${n}e-5/h, tested every 30d"; done
    for n in $(seq "$2"); do echo "upgrade \"U$n\" costs 1 { part p$n = chance 1e-3 }"; done
  } > in
}

# All 65,535 plans are affordable. Of each cost, the best mends the parts that fail most often.
station_with_costs 50 16
timeout 60 "$PROGRAM" in --budget 16 > out
expect_text out "%)  U14 + U15 + U16"
expect_text out "%)  $(seq -s ' + ' -f 'U%.0f' 16)"

# The plans are counted before any diagram is built, and ranking these upgrades would be slow.
station_with_costs 1000 1000
expect_too_large 'more than 100,000 plans' --budget 1000 --max-size 1
