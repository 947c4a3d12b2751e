#!/bin/sh
# Tests the output and exit codes of the built program, $PROGRAM. It runs in an empty folder.
set -eu

# Runs a command, saves what it prints in the files out and err, and checks its exit code.
expect_exit() {
  expected_code=$1
  shift
  code=0
  "$@" > out 2> err || code=$?
  if [ "$code" != "$expected_code" ]; then
    echo "$*: expected exit code $expected_code, but got $code: $(cat err)"
    exit 1
  fi
}

expect_text() {
  grep -qF -- "$2" "$1" || { echo "expected '$2' in $1, but got: $(cat "$1")"; exit 1; }
}

printf 'From monitor@site Thu Jan  7 08:00:00 2027\nSubject: hello\n\nHello\n' > in
echo 'device,channel,time,value' > expected
expect_exit 0 "$PROGRAM" in
diff expected out
expect_text err 'no attachment: message 1 "hello"'

# /dev/full is a disk with no room.
with_full_stdout() { "$@" > /dev/full; }
with_full_stderr() { "$@" 2> /dev/full; }

expect_exit 3 with_full_stdout "$PROGRAM" in
expect_text err 'the output is incomplete'
expect_exit 3 with_full_stdout "$PROGRAM" in --every 1h
expect_text err 'the output is incomplete'

# The CSV is still written when the report is lost, and an empty report can't be lost.
expect_exit 3 with_full_stderr "$PROGRAM" in
diff expected out
: > empty
expect_exit 0 with_full_stderr "$PROGRAM" empty
expect_exit 3 with_full_stderr "$PROGRAM" empty --device pump

# Exit code 1 would say that the CSV and the report were written.
printf 'From monitor@site Thu Jan  7 08:00:00 2027\nContent-Type: image/png\n\nPNG\n' > damaged
expect_exit 1 "$PROGRAM" damaged
expect_exit 3 with_full_stdout "$PROGRAM" damaged
expect_exit 3 with_full_stderr "$PROGRAM" damaged

# One message can be larger than the mailbox reader's default limit, 256 MiB.
huge_mailbox() {
  cat in
  yes 'A line of text in a very long message.' | head -c 280000000
  echo
}

huge_mailbox | expect_exit 0 "$PROGRAM" -
expect_text err 'no attachment: message 1 "hello"'

expect_exit 2 "$PROGRAM" missing
expect_text err 'no such file or folder'

expect_exit 0 "$PROGRAM" --help
expect_text out usage
