#!/bin/sh
# Tests the output and exit codes of the built program, $PROGRAM. It runs in an empty folder.
set -eu

# Runs a command, saves what it prints in the files out and err, and checks its exit code.
expect_exit() {
  expected_code=$1
  shift
  code=0
  "$@" > out 2> err || code=$?
  if [ "$code" != "$expected_code" ]; then
    echo "$*: expected exit code $expected_code, but got $code: $(cat err)"
    exit 1
  fi
}

expect_text() {
  grep -qF -- "$2" "$1" || { echo "expected '$2' in $1, but got: $(cat "$1")"; exit 1; }
}

examples=$(dirname "$0")/../examples
expect_exit 0 "$PROGRAM" "$examples/before.json" "$examples/after.json"
diff "$examples/report.txt" out

expect_exit 0 "$PROGRAM" --tolerance 0.50 "$examples/before.json" "$examples/after.json"
sed 's/ mm as stated, / mm on request, /' "$examples/report.txt" | diff - out

expect_exit 1 "$PROGRAM" "$examples/after.json" "$examples/before.json"
expect_text err 'the first map has to give the canvas'

echo '{}' > empty.json
expect_exit 1 "$PROGRAM" empty.json empty.json
expect_text err 'is needed'

expect_exit 2 "$PROGRAM" missing missing
expect_text err 'no such file or folder'

if [ -w /dev/full ]; then
  expect_exit 3 sh -c '"$@" > /dev/full' sh "$PROGRAM" "$examples/before.json" "$examples/after.json"
  expect_text err 'the report is incomplete'
fi

expect_exit 0 "$PROGRAM" --help
expect_text out usage
