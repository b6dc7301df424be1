#!/bin/sh
# Tests the output and exit codes of the built program, $PROGRAM. It runs in an empty folder.
set -eu

# Runs a command, saves what it prints in the files out and err, and checks its exit code.
expect_exit() {
  expected_code=$1
  shift
  code=0
  "$@" > out 2> err || code=$?
  if [ "$code" != "$expected_code" ]; then
    echo "$*: expected exit code $expected_code, but got $code: $(cat err)"
    exit 1
  fi
}

expect_text() {
  grep -qF -- "$2" "$1" || { echo "expected '$2' in $1, but got: $(cat "$1")"; exit 1; }
}

designs=$(dirname "$0")/../designs

expect_exit 0 "$PROGRAM" "$designs/hamlet.txt"
expect_text out 'Fastest plan: 184 ticks.'
expect_text err 'States examined: '

# It makes no difference if standard error is full, closed, or a pipe that nobody reads.
mv out plan
mkfifo pipe
for redirect in '2> /dev/full' '2>&-' '3<> pipe 2> pipe 3<&-'; do
  expect_exit 0 sh -c "exec \"\$@\" $redirect" sh "$PROGRAM" "$designs/hamlet.txt"
  cmp out plan
done

expect_exit 2 "$PROGRAM" missing
expect_text err 'no such file or folder'

expect_exit 0 "$PROGRAM" --help
expect_text out usage
