#!/bin/sh
# Gives the built program, PROGRAM, the command lines that end it before it opens a file.

fail() {
  echo "$1" >&2
  exit 1
}

expect_refusal() {
  "$PROGRAM" "$@" >stdout 2>stderr
  [ $? -eq 2 ] || fail "with '$*', it didn't exit with 2"
  [ ! -s stdout ] || fail "with '$*', it printed $(cat stdout)"
  [ "$(wc -l <stderr)" -eq 1 ] && grep -q '(see --help)$' stderr || fail "with '$*', it said $(cat stderr)"
}

expect_refusal
expect_refusal one two
expect_refusal --nope

"$PROGRAM" --help >stdout || fail "with --help, it didn't exit with 0"
head -n 1 stdout | grep -q '^usage: heatgrid FILE' || fail "the help is $(cat stdout)"
