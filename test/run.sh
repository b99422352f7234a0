#!/bin/sh
# Tests the output and exit codes of the built program, $PROGRAM. It runs in an empty folder.
set -eu

# Runs a command, saves what it prints in the files out and err, and checks its exit code.
expect_exit() {
  expected_code=$1
  shift
  code=0
  "$@" > out 2> err || code=$?
  if [ "$code" != "$expected_code" ]; then
    echo "$*: expected exit code $expected_code, but got $code: $(cat err)"
    exit 1
  fi
}

expect_text() {
  grep -qF -- "$2" "$1" || { echo "expected '$2' in $1, but got: $(cat "$1")"; exit 1; }
}

printf 'sequence 31\nbutterfly 100\nloop A 51\nloop B 61\n' > course

printf 'loops B A\npunches 31 100 61 100 51 100\n' > run
expect_exit 0 "$PROGRAM" course run
expect_text out ACCEPTED

printf 'loops B A\npunches 31 100 61 100 51\n' > run
expect_exit 1 "$PROGRAM" course run
expect_text out 'REJECTED: no punch for visit 6, control 100 (section 2, center, after loop A)'

# A ruling that couldn't be written isn't passed off as one that was.
expect_exit 3 sh -c '"$PROGRAM" course run >&-'
expect_text err 'the output is incomplete'

expect_exit 2 "$PROGRAM" course missing
expect_text err 'no such file or folder'

# Far more than any race has: a long sequence, a group that's run backward, and many loops.
{
  echo sequence $(seq 1 100000)
  echo any-order $(seq 1 10000)
  echo butterfly 0
  seq 1 10000 | sed 's/.*/loop L& &/'
} > course
{
  echo loops $(seq 10000 -1 1 | sed 's/^/L/')
  echo punches $(seq 1 100000 | sed 's/.*/& & 999999/') \
    $(seq 10000 -1 1) 0 \
    $(seq 10000 -1 1 | sed 's/$/ 0/')
} > run
expect_exit 0 "$PROGRAM" course run
expect_text out '130001        0  330001  section 3, center, after loop L1'

sed '$s/ 1 0$//' run > short
expect_exit 1 "$PROGRAM" course short
expect_text out 'REJECTED: no punch for visit 130000, control 1 (section 3, loop L1)'
