#!/bin/sh
# Tests the output and exit codes of the built program, $PROGRAM. It runs in an empty folder.
set -e
set -u

# Runs a command, saves what it prints in the files out and err, and checks its exit code.
expect_exit() {
  expected_code=$1
  shift
  code=0
  "$@" > out 2> err || code=$?
  if [ "$code" != "$expected_code" ]; then
    echo "$*: expected exit code $expected_code, but got $code: $(cat err)"
    exit 1
  fi
}

expect_text() {
  grep -qF -- "$2" "$1" || { echo "expected '$2' in $1, but got: $(cat "$1")"; exit 1; }
}

expect_exit 0 "$PROGRAM" init
expect_exit 0 "$PROGRAM" register M1 --debtor 'Ann Lee' --account DE01 --creditor-ref GYM-1 \
  --signed 2020-02-29
expect_text out 'recorded: M1 is active, lapse date 2023-02-28'

expect_exit 0 "$PROGRAM" --help
expect_text out usage

# A copy opens when it's whole, and is refused and left alone once it has lost its last change.
expect_exit 0 "$PROGRAM" submit M1 the-last-one 5 --on 2020-03-01
cp -a data copy
expect_exit 0 "$PROGRAM" --data copy history M1
expect_text out the-last-one

at=$(grep -abo the-last-one data/journal.0 | cut -d : -f 1)
head -c "$at" data/journal.0 > copy/journal.0
cp -a copy before
for command in init lapse due; do
  expect_exit 3 "$PROGRAM" --data copy $command
  expect_text err 'the journal is incomplete or damaged'
done
diff -r before copy
