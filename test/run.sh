#!/bin/sh
# Tests the output and exit codes of the built program, $PROGRAM. It runs in an empty folder.
set -eu
. "$(dirname "$0")/helpers.sh"

# Runs a command, saves what it prints in the files out and err, and checks its exit code.
expect_exit() {
  expected_code=$1
  shift
  code=0
  "$@" > out 2> err || code=$?
  if [ "$code" != "$expected_code" ]; then
    echo "$*: expected exit code $expected_code, but got $code: $(cat err)"
    exit 1
  fi
}

# This goes through both of the C functions: (1 − exp(−2.4e-19)) × (1 − (1 − 1e-20)^5).
cat > in <<'END'
top stopped
gate stopped = all of pump, starter
part pump = rate 1e-20/h, tested every 1d
part starter = chance 1e-20, 5 demands
END
expect_exit 0 "$PROGRAM" in
expect_text out 'pumping stops: 1.200e-38'

echo 'top stopped' > in
expect_exit 1 "$PROGRAM" in
expect_text err "in:1:5: stopped isn't defined"

expect_exit 2 "$PROGRAM" missing
expect_text err 'no such file or folder'

expect_exit 0 "$PROGRAM" --help
expect_text out usage
