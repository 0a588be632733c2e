#!/bin/sh
# Tests the output and exit codes of the built program, $PROGRAM. It runs in an empty folder.
set -eu

# Runs a command, saves what it prints in the files out and err, and checks its exit code.
expect_exit() {
  expected_code=$1
  shift
  code=0
  "$@" > out 2> err || code=$?
  if [ "$code" != "$expected_code" ]; then
    echo "$*: expected exit code $expected_code, but got $code: $(cat err)"
    exit 1
  fi
}

expect_text() {
  grep -qF -- "$2" "$1" || { echo "expected '$2' in $1, but got: $(cat "$1")"; exit 1; }
}

cat > small <<'END'
cell east cores=2 pages=10
cell west cores=2 pages=10
run rain home=east tasks=2 pages=4 ticks=10
run snow home=east tasks=2 pages=8 ticks=10
END

expect_exit 0 "$PROGRAM" run small
expect_text out '2 of 2 survived, and the last finished at tick 20'
expect_text out '2 of 2 survived, and the last finished at tick 10'

expect_exit 0 "$PROGRAM" run small --fail west@4
expect_text out 'LOST while running: it had tasks on west'
expect_text out 'Pages: 1 owned + 9 free + 10 lost = 20'

expect_exit 2 "$PROGRAM" run missing
expect_text err 'no such file or folder'

expect_exit 0 "$PROGRAM" --help
expect_text out usage

if [ -w /dev/full ]; then
  expect_exit 3 sh -c '"$PROGRAM" run small > /dev/full'
  expect_text err 'output was lost'
fi
