#!/bin/sh
# Tests the output and exit codes of the built program, $PROGRAM. It runs in an empty folder.
set -eu

# Runs a command, saves what it prints in the files out and err, and checks its exit code.
expect_exit() {
  expected_code=$1
  shift
  code=0
  "$@" > out 2> err || code=$?
  if [ "$code" != "$expected_code" ]; then
    echo "$*: expected exit code $expected_code, but got $code: $(cat err)"
    exit 1
  fi
}

expect_text() {
  grep -qF -- "$2" "$1" || { echo "expected '$2' in $1, but got: $(cat "$1")"; exit 1; }
}

printf '$ORIGIN example.com.\nwww A 192.0.2.1\n' > old.zone
printf 'www.example.com. A 192.0.2.2\n' > new.zone
expect_exit 0 "$PROGRAM" old.zone old.zone
expect_text out '0 findings'

expect_exit 1 "$PROGRAM" old.zone new.zone
expect_text out 'www.example.com A was changed'

expect_exit 2 "$PROGRAM" old.zone missing
expect_text err 'no such file or folder'

if [ -c /dev/full ]; then
  expect_exit 3 sh -c '"$0" old.zone old.zone > /dev/full' "$PROGRAM"
  expect_text err 'the report is incomplete'
fi

expect_exit 0 "$PROGRAM" --help
expect_text out usage
