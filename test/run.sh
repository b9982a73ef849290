#!/bin/sh
# Tests the output and exit codes of the built program, $PROGRAM. It runs in an empty folder.
set -eu

# Runs a command, saves what it prints in the files out and err, and checks its exit code.
expect_exit() {
  expected_code=$1
  shift
  code=0
  "$@" > out 2> err || code=$?
  if [ "$code" != "$expected_code" ]; then
    echo "$*: expected exit code $expected_code, but got $code: $(cat err)"
    exit 1
  fi
}

expect_text() {
  grep -qF -- "$2" "$1" || { echo "expected '$2' in $1, but got: $(cat "$1")"; exit 1; }
}

layer='--hours 72 --deductible 10 --ceiling 50'
cat > in <<'END'
time,region,loss
2026-01-01T00:00:00Z,North,1
2026-01-03T12:00:00Z,North,20
2026-01-04T08:00:00Z,North,20
END

expect_exit 0 "$PROGRAM" in $layer
expect_text out '2026-01-03T12:00:00Z  2026-01-06T12:00:00Z       2  40.00      30.00     10.00'

expect_exit 1 "$PROGRAM" $layer < /dev/null
expect_text err 'the header needs the columns'

expect_exit 2 "$PROGRAM" missing $layer
expect_text err 'no such file or folder'

# Standard output is open only for reading, so every write to it fails.
with_unwritable_output() { "$@" 1< /dev/null; }

for format in '' --json; do
  expect_exit 3 with_unwritable_output "$PROGRAM" in $layer $format
  expect_text err 'quakes: the output is incomplete'
done

# A report that stops partway, here at the limit on a file's size, mustn't pass for a whole one.
with_little_room() { (trap '' XFSZ; ulimit -f 8; exec "$@"); }

awk 'BEGIN { print "time,region,loss"; while (n++ < 5000) print "2026-01-01T00:00:00Z,A,0" }' > long
expect_exit 3 with_little_room "$PROGRAM" long $layer
expect_text out 'Region: A'
expect_text err 'quakes: the output is incomplete'

expect_exit 0 "$PROGRAM" --help
expect_text out usage
