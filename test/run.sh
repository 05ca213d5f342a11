#!/bin/sh
# Tests the output and exit codes of the built program, $PROGRAM. It runs in an empty folder.
set -eu

# Runs a command, saves what it prints in the files out and err, and checks its exit code.
expect_exit() {
  expected_code=$1
  shift
  code=0
  "$@" > out 2> err || code=$?
  if [ "$code" != "$expected_code" ]; then
    echo "$*: expected exit code $expected_code, but got $code: $(cat err)"
    exit 1
  fi
}

expect_text() {
  grep -qF -- "$2" "$1" || { echo "expected '$2' in $1, but got: $(cat "$1")"; exit 1; }
}

cat > log.csv <<END
deal,date,stage,amount
a,2026-01-05,Lead,1000
a,2026-01-12,Won,
b,2026-02-05,Lead,3000
b,2026-02-12,Lost,
END
terms='--stages Lead --earlier 2026-01 --later 2026-02 --age 7 --as-of 2026-02-12'

expect_exit 0 "$PROGRAM" log.csv $terms --table -o report
expect_text report 'Feb 2026: 1 deal'

expect_exit 0 "$PROGRAM" log.csv $terms
expect_text out '<svg xmlns="http://www.w3.org/2000/svg"'

expect_exit 2 "$PROGRAM" missing $terms
expect_text err 'no such file or folder'

expect_exit 0 "$PROGRAM" --help
expect_text out usage

# The log survives, however it comes in and whatever name the output has for it.
cp log.csv original.csv
ln -s log.csv soft-link
ln log.csv hard-link
for name in log.csv ./log.csv soft-link hard-link; do
  for source in 'log.csv' 'soft-link' '/dev/stdin < log.csv' '- < log.csv' '- <> log.csv'; do
    expect_exit 2 sh -c "\"\$PROGRAM\" $source -o $name"
    expect_text err 'would overwrite the log'
  done

  for source in - /dev/stdin; do
    expect_exit 2 sh -c "cat log.csv | \"\$PROGRAM\" $source -o $name"
    expect_text err 'would overwrite the log'
  done

  expect_exit 2 sh -c "grep -v Lost log.csv | \"\$PROGRAM\" - -o $name"
  expect_text err 'would overwrite the log'

  cmp "$name" original.csv
done

# Any other file is replaced, even one of the log's size, and a stream is written to.
tr a z < log.csv > other
expect_exit 0 "$PROGRAM" - -o other < log.csv
expect_text other '<svg'
expect_exit 0 "$PROGRAM" - -o /dev/stdout < log.csv
expect_text out '<svg'
"$PROGRAM" log.csv --table -o /dev/stdout >> out
expect_text out 'Expected revenue lost'
