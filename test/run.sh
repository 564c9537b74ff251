#!/bin/sh
# Tests the output and exit codes of the built program, $PROGRAM. It runs in an empty folder.
set -eu
. "$(dirname "$0")/sessions.sh"

# Runs a command, saves what it prints in the files out and err, and checks its exit code.
expect_exit() {
  expected_code=$1
  shift
  code=0
  "$@" > out 2> err || code=$?
  if [ "$code" != "$expected_code" ]; then
    echo "$*: expected exit code $expected_code, but got $code: $(cat err)"
    exit 1
  fi
}

expect_text() {
  grep -qF -- "$2" "$1" || { echo "expected '$2' in $1, but got: $(cat "$1")"; exit 1; }
}

printf 'user ann: a1 a2\nuser bob: b1 b2\nindependent a2 | b2\n' > session
expect_exit 0 "$PROGRAM" count session
printf 'schedules: 6\nclasses: 4\n' | diff - out

expect_exit 2 "$PROGRAM" count missing
expect_text err 'no such file or folder'

expect_exit 0 "$PROGRAM" --help
expect_text out usage

# This has about 10^17 classes, so listing them only ends because the output fails.
two_users 30 > endless
[ "$("$PROGRAM" list endless | head -n 2 | wc -l)" -eq 2 ]
if [ -e /dev/full ]; then
  for command in list count races 'cover --no-numbers'; do
    expect_exit 2 sh -c '"$PROGRAM" $0 endless > /dev/full' "$command"
    expect_text err 'the disk is full'
  done
fi
