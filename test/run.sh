#!/bin/sh
# Tests the output and exit codes of the built program, $PROGRAM. It runs in an empty folder.
set -eu

# Runs a command, saves what it prints in the files out and err, and checks its exit code.
expect_exit() {
  expected_code=$1
  shift
  code=0
  "$@" > out 2> err || code=$?
  if [ "$code" != "$expected_code" ]; then
    echo "$*: expected exit code $expected_code, but got $code: $(cat err)"
    exit 1
  fi
}

expect_text() {
  grep -qF -- "$2" "$1" || { echo "expected '$2' in $1, but got: $(cat "$1")"; exit 1; }
}

echo '{"sanitation_minutes": 15, "rooms": [{"name": "Wash", "tubs": ["Tub"]}]}' > salon.json
echo 'pet,kind,arrival,pickup,bath,dry,table,avoids,contagious' > day.csv
echo 'Rex,dog,9:00,9:20,20,,,,ringworm' >> day.csv
expect_exit 0 "$PROGRAM" salon.json day.csv
expect_text out '09:20-09:35  SANITIZE after Rex'

echo 'Bo,dog,9:30,9:40,10,,,,' >> day.csv
expect_exit 1 "$PROGRAM" salon.json day.csv
expect_text out 'Scheduled 1 of 2 appointments.'

example=$(dirname "$0")/../example
expect_exit 1 "$PROGRAM" "$example/salon.json" "$example/day.csv"
expect_text out 'Scheduled 7 of 8 appointments.'

expect_exit 1 "$PROGRAM" "$example/salon.json" "$example/day.csv" --staff "$example/staff.csv"
expect_text out 'WASH UP after Ziggy'

if [ -w /dev/full ]; then
  expect_exit 3 sh -c '"$PROGRAM" salon.json day.csv > /dev/full'
  expect_text err 'the timetable is incomplete'
fi

expect_exit 2 "$PROGRAM" salon.json missing
expect_text err 'no such file or folder'

expect_exit 0 "$PROGRAM" --help
expect_text out usage
