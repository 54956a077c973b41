#!/bin/sh
# Tests the output and exit codes of the built program, $PROGRAM. It runs in an empty folder.
set -eu

# Runs a command, saves what it prints in the files out and err, and checks its exit code.
expect_exit() {
  expected_code=$1
  shift
  code=0
  "$@" > out 2> err || code=$?
  if [ "$code" != "$expected_code" ]; then
    echo "$*: expected exit code $expected_code, but got $code: $(cat err)"
    exit 1
  fi
}

expect_text() {
  grep -qF -- "$2" "$1" || { echo "expected '$2' in $1, but got: $(cat "$1")"; exit 1; }
}

printf 'duration 1s\ntask dodger every 1ms user 900us\n' > in
expect_exit 0 "$PROGRAM" in
expect_text out 'task dodger    900      0'

echo 'duration soon' > bad
expect_exit 1 "$PROGRAM" bad
expect_text err 'line 1'

expect_exit 2 "$PROGRAM" missing
expect_text err 'no such file or folder'

# Output that's lost on a full disk isn't a success. Not every system has this device.
if [ -c /dev/full ]; then
  for option in --seed=1 --history --help; do
    expect_exit 3 sh -c '"$PROGRAM" in "$1" > /dev/full' sh "$option"
    expect_text err 'the output is incomplete'
  done
fi

expect_exit 0 "$PROGRAM" --help
expect_text out usage
