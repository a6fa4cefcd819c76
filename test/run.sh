#!/bin/sh
# Tests the output and exit codes of the built program, $PROGRAM. It runs in an empty folder.
set -eu

# Runs a command, saves what it prints in the files out and err, and checks its exit code.
expect_exit() {
  expected_code=$1
  shift
  code=0
  "$@" > out 2> err || code=$?
  if [ "$code" != "$expected_code" ]; then
    echo "$*: expected exit code $expected_code, but got $code: $(cat err)"
    exit 1
  fi
}

expect_text() {
  grep -qF -- "$2" "$1" || { echo "expected '$2' in $1, but got: $(cat "$1")"; exit 1; }
}

printf '100,10,0\nnonsense\n100,70,0\n150,1,0\n150,7,0\n' > log.csv
expect_exit 1 "$PROGRAM" log.csv
expect_text out 'Lines: 4 used, 1 rejected'
expect_text out 'Activation energy: 0.6266 eV'
expect_text err 'line 2 rejected'

expect_exit 3 "$PROGRAM" < /dev/null
expect_text err 'no failures'

expect_exit 2 "$PROGRAM" missing
expect_text err 'no such file or folder'

# Results that couldn't be written weren't printed, so this is 2 and not 1.
if [ -w /dev/full ]; then
  expect_exit 2 sh -c '"$PROGRAM" log.csv > /dev/full'

  # So it is if a message was lost: a rejected line, a refusal or a warning.
  expect_exit 2 sh -c '"$PROGRAM" log.csv 2> /dev/full'
  expect_exit 2 sh -c '"$PROGRAM" < /dev/null 2> /dev/full'
  printf '100,10,0\n100,70,0\n150,9,0\n150,60,0\n' > doubtful.csv
  expect_exit 2 sh -c '"$PROGRAM" doubtful.csv 2> /dev/full'
fi

expect_exit 0 "$PROGRAM" --help
expect_text out usage
expect_text out '--shape S'
expect_text out '--confidence P'

# The help's sample log can be fitted as it stands.
grep '^ *1[0-9, ]*failed since [0-9]*$' out > sample.csv
expect_exit 0 "$PROGRAM" sample.csv
expect_text out 'Lines: 4 used, 0 rejected'
