#!/bin/sh
# Tests the output and exit codes of the built program, $PROGRAM. It runs in an empty folder.
set -eu

# Runs a command, saves what it prints in the files out and err, and checks its exit code.
expect_exit() {
  expected_code=$1
  shift
  code=0
  "$@" > out 2> err || code=$?
  if [ "$code" != "$expected_code" ]; then
    echo "$*: expected exit code $expected_code, but got $code: $(cat err)"
    exit 1
  fi
}

expect_text() {
  grep -qF -- "$2" "$1" || { echo "expected '$2' in $1, but got: $(cat "$1")"; exit 1; }
}

printf 'sequence 31\nbutterfly 100\nloop A 51\nloop B 61\n' > course

printf 'loops B A\npunches 31 100 61 100 51 100\n' > run
expect_exit 0 "$PROGRAM" course run
expect_text out ACCEPTED

printf 'loops B A\npunches 31 100 61 100 51\n' > run
expect_exit 1 "$PROGRAM" course run
expect_text out 'REJECTED: no punch for visit 6, control 100 (section 2, center, after loop A)'

# A ruling that couldn't be written isn't passed off as one that was.
expect_exit 3 sh -c '"$PROGRAM" course run >&-'
expect_text err 'the output is incomplete'

expect_exit 2 "$PROGRAM" course missing
expect_text err 'punchcheck: missing: no such file or folder'
expect_exit 2 "$PROGRAM" nowhere run
expect_text err 'punchcheck: nowhere: no such file or folder'

# Far more than any race has: a long sequence, a group that's run backward, and many loops.
{
  echo sequence $(seq 1 100000)
  echo any-order $(seq 1 10000)
  echo butterfly 0
  seq 1 10000 | sed 's/.*/loop L& &/'
} > course
{
  echo loops $(seq 10000 -1 1 | sed 's/^/L/')
  echo punches $(seq 1 100000 | sed 's/.*/& & 999999/') \
    $(seq 10000 -1 1) 0 \
    $(seq 10000 -1 1 | sed 's/$/ 0/')
} > run
expect_exit 0 "$PROGRAM" course run
expect_text out '130001        0  330001  section 3, center, after loop L1'

sed '$s/ 1 0$//' run > short
expect_exit 1 "$PROGRAM" course short
expect_text out 'REJECTED: no punch for visit 130000, control 1 (section 3, loop L1)'

# An accepted run needs no search, so its account is as cheap as its ruling.
"$PROGRAM" course run > plain
expect_exit 0 "$PROGRAM" --account course run
cmp plain out
expect_exit 3 sh -c '"$PROGRAM" --account course run >&-'

# An account of 2,000 visits and 2,000 punches has two seconds, whatever the course is made of.
expect_account() {
  expect_exit 1 timeout 2 "$PROGRAM" --account course run
  expect_text out "REJECTED: $1 of 2000 visits missing"
}

echo sequence $(seq 1 2000) > course
echo punches $(seq 2000 -1 1) > run
expect_account 1999

echo any-order $(seq 2 2001) > course
expect_account 1

seq 1 1000 | sed 's/.*/any-order 31 32/' > course
echo punches $(seq 1 1000 | sed 's/.*/31 99/') > run
expect_account 1000

# Each of 500 missing visits lists 500 punches that were out of order.
echo sequence $(seq 1 500 | sed 's/.*/31 41/') $(seq 1 500 | sed 's/.*/32 33/') > course
echo punches $(seq 1 500 | sed 's/.*/32 33/') $(seq 1 500 | sed 's/.*/31 99/') > run
expect_account 1000

# 153 butterflies of six loops, each run in the last of its 720 orders.
# No loop keeps its place, so each butterfly has six visits missing.
: > course
: > run
card=
for center in $(seq 1001 1153); do
  echo butterfly $center >> course
  card="$card $center"
  for n in 1 2 3 4 5 6; do
    echo loop L$n $center$n >> course
    card="$card $center$((7 - n)) $center"
  done
  echo loops L1 L2 L3 L4 L5 L6 >> run
done
echo sequence $(seq 1 11) >> course
echo punches $card $(seq 1 11) >> run
expect_account 918
expect_text out 'Section 153: the card fits loops L6 L5 L4 L3 L2 L1, but L1 L2 L3 L4 L5 L6 was assigned.'

# 133 butterflies of seven loops, each run backward. Only the middle loop keeps its place.
: > course
: > run
card=
for center in $(seq 1001 1133); do
  echo butterfly $center >> course
  card="$card $center"
  for n in 1 2 3 4 5 6 7; do
    echo loop L$n $center$n >> course
    card="$card $center$((8 - n)) $center"
  done
  echo loops L1 L2 L3 L4 L5 L6 L7 >> run
done
echo sequence $(seq 1 5) >> course
echo punches $card $(seq 1 5) >> run
expect_account 798
expect_text out "Section 133: other orders of its 7 loops weren't tried."

# A spare for each of 100,000 controls, on a card that was punched only at the spares.
{
  seq 1 100000 | sed 's/.*/spare 1000000& for &/'
  echo sequence $(seq 1 100000)
} > course
echo punches $(seq 1 100000 | sed 's/^/1000000/') > run
expect_exit 0 "$PROGRAM" course run
expect_text out ', 100000 (code 1000000100000, control 100000)'

# Spares leave an account of 2,000 visits and punches within its two seconds.
{
  echo sequence $(seq 1 2000)
  seq 1 2000 | sed 's/.*/spare 1000000& for &/'
} > course
echo punches $(seq 2000 -1 1 | sed 's/^/1000000/') > run
expect_account 1999
expect_text out 'Punches at spare units: 1 (code 10000002000, control 2000), 2 '
