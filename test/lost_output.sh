#!/bin/sh
# Checks that the built program, $PROGRAM, exits with 3 whenever its output can't be written.
set -eu

printf '%s\n' symbol,mass,valence,min,max C,12,4,1,80 H,1,1,0,160 N,14,3,0,30 O,16,2,0,30 > chno.csv

# Runs the program, and saves its exit code and its messages in the files code and messages.
run() {
  code=0
  "$PROGRAM" -e chno.csv -t 0Da "$@" 2> messages || code=$?
  echo "$code" > code
}

# Checks the last run's exit code, and that its messages match a pattern.
expect_lost() {
  [ "$(cat code)" = 3 ] || { echo "$1: expected exit code 3, but got $(cat code)"; exit 1; }
  case $(cat messages) in
    $2) ;;
    *) echo "$1: unexpected message: $(cat messages)"; exit 1 ;;
  esac
}

run 16 > /dev/full
expect_lost "a full disk" 'formulas: the output is incomplete: *the disk is full'

# Exit code 1 would promise a report that says CUT SHORT.
run 16 --max-steps 0 > /dev/full
expect_lost "a full disk, after a search that was cut short" 'formulas: the output is incomplete: *'

run 16 >&-
expect_lost "no standard output" 'formulas: the output is incomplete: *'

run --help > /dev/full
expect_lost "the help, on a full disk" 'formulas: the output is incomplete: *the disk is full'

# This report is far larger than a pipe's buffer, so the reader leaves partway through it.
run 1000 | head -n 1 > first_line
expect_lost "a reader that stops early" ''
grep -q '^Mass 1000 Da' first_line
