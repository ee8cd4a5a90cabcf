#!/bin/sh
# Tests the output and exit codes of the built program, $PROGRAM. It runs in an empty folder.
set -eu

# Runs a command, saves what it prints in the files out and err, and checks its exit code.
expect_exit() {
  expected_code=$1
  shift
  code=0
  "$@" > out 2> err || code=$?
  if [ "$code" != "$expected_code" ]; then
    echo "$*: expected exit code $expected_code, but got $code: $(cat err)"
    exit 1
  fi
}

expect_text() {
  grep -qF -- "$2" "$1" || { echo "expected '$2' in $1, but got: $(cat "$1")"; exit 1; }
}

printf 'measurements t\nmax gap 5m\nalarm hot when t > 80\n' > good
expect_exit 0 "$PROGRAM" check good
expect_text out 'no problems'

printf 'measurements t\nmax gap 5m\nalarm hot when x > 80\n' > bad
expect_exit 1 "$PROGRAM" check bad
expect_text err 'bad:3:16: unknown measurement'

expect_exit 2 "$PROGRAM" check missing
expect_text err 'no such file or folder'

# A row may have 1 MiB, and no more.
row_of() {
  printf 'time,inverter,t,note\r\n2027-06-01T12:00:00Z,A,81,'
  head -c $(($1 - 26)) /dev/zero | tr '\0' x
  printf '\r\n'
}

row_of 1048576 > readings
expect_exit 0 "$PROGRAM" run good readings
expect_text out 'still active'

for size in 1048577 2000000; do
  row_of $size > readings
  expect_exit 3 "$PROGRAM" run good readings
  expect_text err 'readings:2: a row is too long'
done

# A line that goes on and on is refused before it has all been read, and so can't use up the memory.
{ row_of 50000000 && touch finished; } | expect_exit 3 "$PROGRAM" run good -
expect_text err '-:2: a row is too long'
[ ! -e finished ] || { echo 'the whole of a 50 MB line was read'; exit 1; }
