#!/bin/sh
# Tests the output and exit codes of the built program, $PROGRAM. It runs in an empty folder.
set -eu

# Runs a command, saves what it prints in the files out and err, and checks its exit code.
expect_exit() {
  expected_code=$1
  shift
  code=0
  "$@" > out 2> err || code=$?
  if [ "$code" != "$expected_code" ]; then
    echo "$*: expected exit code $expected_code, but got $code: $(cat err)"
    exit 1
  fi
}

expect_text() {
  grep -qF -- "$2" "$1" || { echo "expected '$2' in $1, but got: $(cat "$1")"; exit 1; }
}

printf 'date,time,calls\n2027-01-11,8:00,100\n' > calls.csv
cat > policy.json <<'END'
{"target": {"percent": 80, "within_seconds": 20}, "handle_seconds": 240, "patience_seconds": 90,
 "shifts": [{"name": "Early", "length": "4:00", "starts": ["8:00"]}]}
END
expect_exit 0 "$PROGRAM" calls.csv policy.json
expect_text out '08:00  12:00  Early      15'

# A shortage still shows in the exit code when its list can't be written.
printf 'date,time,calls\n2027-01-11,7:30,100\n' > early.csv
expect_exit 1 sh -c '"$PROGRAM" early.csv policy.json --csv waits 2> /dev/full'
expect_text out '2027-01-11,07:30,100.0,15,0'

expect_exit 2 "$PROGRAM" missing policy.json
expect_text err 'no such file or folder'

expect_exit 0 "$PROGRAM" --help
expect_text out usage
