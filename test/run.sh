#!/bin/sh
# Tests the output and exit codes of the built program, $PROGRAM. It runs in an empty folder.
set -eu

# Runs a command, saves what it prints in the files out and err, and checks its exit code.
expect_exit() {
  expected_code=$1
  shift
  code=0
  "$@" > out 2> err || code=$?
  if [ "$code" != "$expected_code" ]; then
    echo "$*: expected exit code $expected_code, but got $code: $(cat err)"
    exit 1
  fi
}

expect_text() {
  grep -qF -- "$2" "$1" || { echo "expected '$2' in $1, but got: $(cat "$1")"; exit 1; }
}

printf 'rule "NTP is set"\n  assert device[leaf][ntp server] is on\n' > rules
printf 'ntp server 192.0.2.1\n' > defaults
printf 'hostname leaf\n' > leaf.cfg
expect_exit 0 "$PROGRAM" rules leaf.cfg --defaults defaults
expect_text out 'PASS  NTP is set'

printf 'no ntp\n' >> leaf.cfg
expect_exit 1 "$PROGRAM" rules leaf.cfg --defaults defaults
expect_text out 'leaf.cfg:2:1: no ntp'

# A report that's lost never looks like a pass.
printf 'hostname spine\n' > spine.cfg
printf 'rule "named"\n  assert device[spine][hostname] is on\n' > passing
expect_exit 0 "$PROGRAM" passing spine.cfg
if [ -w /dev/full ]; then
  expect_exit 3 sh -c '"$PROGRAM" passing spine.cfg > /dev/full'
  expect_text err 'the report is incomplete'
fi

expect_exit 2 "$PROGRAM" rules missing
expect_text err 'no such file or folder'

expect_exit 0 "$PROGRAM" --help
expect_text out usage
