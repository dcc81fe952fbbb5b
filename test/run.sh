#!/bin/sh
# Tests the output and exit codes of the built program, $PROGRAM. It runs in an empty folder.
set -eu

# Runs a command, saves what it prints in the files out and err, and checks its exit code.
expect_exit() {
  expected_code=$1
  shift
  code=0
  "$@" > out 2> err || code=$?
  if [ "$code" != "$expected_code" ]; then
    echo "$*: expected exit code $expected_code, but got $code: $(cat err)"
    exit 1
  fi
}

expect_text() {
  grep -qF -- "$2" "$1" || { echo "expected '$2' in $1, but got: $(cat "$1")"; exit 1; }
}

printf '1h break main kernel\n1h reboot\n' > update
expect_exit 0 "$PROGRAM" run update --eeprom chip
expect_text out 'The server is running the spare image.'
[ "$(wc -c < chip)" -eq 512 ]

expect_exit 0 "$PROGRAM" history chip
expect_text out 'Selected the spare image and pressed reset.'

# A year with a dead server gets three cuts in each of its 365 days.
printf '0s break both firmware\n0s reboot\n365d end\n' > dead
expect_exit 0 "$PROGRAM" run dead --eeprom year
expect_text out 'Power cuts: 1095. Power-ons: 1095.'
expect_exit 0 "$PROGRAM" incidents year
expect_text out 'Power cuts: at least 255. Power-ons: at least 255.'
expect_text out 'Still open after 364d23h'

# The count of incidents stops, but their time doesn't: each of these takes eight minutes.
seq 10 10 660000 | sed 's/$/m hang kernel/' > flaky
expect_exit 0 "$PROGRAM" run flaky --eeprom many
expect_exit 0 "$PROGRAM" incidents many
expect_text out 'Incidents: at least 65535, lasting 366d16h in all. Only 4 are kept.'

# A report that's lost clears nothing.
cp chip uncleared
if "$PROGRAM" incidents chip --clear > /dev/full 2> err; then exit 1; fi
cmp chip uncleared
expect_exit 0 "$PROGRAM" incidents chip --clear
expect_text out 'with the spare image selected.'
expect_exit 0 "$PROGRAM" incidents chip
expect_text out 'No incidents.'

echo '1h explode' > bad
expect_exit 1 "$PROGRAM" run bad
expect_text err 'line 1:'

expect_exit 2 "$PROGRAM" history missing
expect_text err 'no such file or folder'

expect_exit 0 "$PROGRAM" --help
expect_text out usage
