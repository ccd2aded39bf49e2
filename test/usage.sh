#!/bin/sh
# Runs the built program, PROGRAM, from the shell with no terminal.
fail() {
  echo "$1" >&2
  exit 1
}

"$PROGRAM" --help </dev/null >out 2>err
[ $? = 0 ] || fail "--help didn't exit with 0"
head -n 1 out | grep -q '^usage: moth' || fail "--help didn't print the usage"

"$PROGRAM" 3 </dev/null >out 2>err
[ $? = 2 ] || fail "an operand didn't exit with 2"
grep -q "it doesn't take any operands" err || fail "an operand wasn't refused on standard error"
