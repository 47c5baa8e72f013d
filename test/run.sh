#!/bin/sh
# Tests the output and exit codes of the built program, $PROGRAM. It runs in an empty folder.
set -eu

# Runs a command, saves what it prints in the files out and err, and checks its exit code.
expect_exit() {
  expected_code=$1
  shift
  code=0
  "$@" > out 2> err || code=$?
  if [ "$code" != "$expected_code" ]; then
    echo "$*: expected exit code $expected_code, but got $code: $(cat err)"
    exit 1
  fi
}

expect_text() {
  grep -qF -- "$2" "$1" || { echo "expected '$2' in $1, but got: $(cat "$1")"; exit 1; }
}

expect_exit 1 "$PROGRAM" terms stats
expect_text err "no glossary"

expect_exit 0 "$PROGRAM" terms create
expect_exit 0 "$PROGRAM" terms stats
expect_text out "terms 0"

expect_exit 0 "$PROGRAM" terms add he she hers
printf '1:2\t1\tshe\n1:3\t2\the\n1:3\t2\thers\n' > expected
echo ushers | expect_exit 0 "$PROGRAM" terms scan
diff expected out

# A line is answered while its pipe is still open, and an edit that it holds up says so.
expect_exit 0 "$PROGRAM" slow create
expect_exit 0 "$PROGRAM" slow add X
mkfifo lines answers notices
"$PROGRAM" slow scan < lines > answers &
exec 3> lines 4< answers
echo X >&3
timeout 60 head -n 1 <&4 > out
expect_text out "1:1"
"$PROGRAM" slow add Y 2> notices > summary 3>&- &
timeout 60 head -n 1 notices > err
expect_text err "glossary: waiting for another command on this glossary"
exec 3>&- 4<&-
wait
expect_text summary "terms added 1,"

# Edits at the same time take turns, and none is lost.
for number in 1 2 3 4 5 6 7 8; do "$PROGRAM" terms add "term $number" > /dev/null & done
wait
expect_exit 0 "$PROGRAM" terms stats
expect_text out "terms 11"

# The two ends of a pipe don't wait for each other's lock.
"$PROGRAM" terms list | expect_exit 0 "$PROGRAM" terms remove --from -
expect_text out "terms removed 11,"
expect_exit 0 "$PROGRAM" terms check

# A term on the command line has the bytes that were typed, as it does in a file.
for command in add remove; do
  expect_exit 2 "$PROGRAM" terms $command ok "$(printf 'caf\351')"
  expect_text err "term 2 isn't UTF-8"
done
printf '\364\217\273\251\n' > expected  # U+10FEE9, which is also how the runtime escapes \351
expect_exit 0 "$PROGRAM" terms add "$(cat expected)"
expect_exit 0 "$PROGRAM" terms list
diff expected out

# A script that isn't plain UTF-8 fails the scan, once its occurrences are printed.
{ cat expected; printf 'caf\351\n'; cat expected; } > flawed
expect_exit 2 "$PROGRAM" terms scan flawed
expect_text err "line 2, offset 8: the script isn't plain UTF-8"
expect_text out "3:1"

# Every command that prints exits with 1 if it can't. Not every system has /dev/full.
if [ -w /dev/full ]; then
  for command in "add lost" "remove lost" "scan expected" "scan flawed" list check stats; do
    expect_exit 1 sh -c '"$PROGRAM" terms $1 > /dev/full' sh "$command"
    expect_text err "the disk is full"
  done
fi

expect_exit 0 "$PROGRAM" --help
expect_text out usage
