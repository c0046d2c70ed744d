#!/bin/sh
# Tests the output and exit codes of the built program, $PROGRAM. It runs in an empty folder.
set -eu

# Runs a command, saves what it prints in the files out and err, and checks its exit code.
expect_exit() {
  expected_code=$1
  shift
  code=0
  "$@" > out 2> err || code=$?
  if [ "$code" != "$expected_code" ]; then
    echo "$*: expected exit code $expected_code, but got $code: $(cat err)"
    exit 1
  fi
}

expect_text() {
  grep -qF -- "$2" "$1" || { echo "expected '$2' in $1, but got: $(cat "$1")"; exit 1; }
}

printf 'layer pit\nsample P1 in pit: 2500 BCE +- 40\n' > site
expect_exit 0 "$PROGRAM" replay site 7
test "$(wc -l < out)" -eq 1001

# Even a very long loop is spelled out in full.
awk 'BEGIN { for (i = 0; i < 5000; i++) print "layer L" i " over L" (i + 1) % 5000 }' > circle
awk 'BEGIN {
  printf "strata: the orderings are circular: "
  for (i = 0; i < 5000; i++) printf "L%d over ", i
  print "L0"
}' > expected
expect_exit 1 "$PROGRAM" replay circle 7
cmp expected err

expect_exit 2 "$PROGRAM" replay missing 7
expect_text err 'no such file or folder'

# A table is only printed if its warnings could be written.
printf 'layer a\nlayer b over a\nsample A in a: 2450 CE +- 30\nsample B in b: 2400 BCE +- 30\n' > typo
expect_exit 0 "$PROGRAM" date typo --table --chains 32
expect_text err 'B is too old for b'
for redirect in '2> /dev/full' '2>&-'; do
  expect_exit 2 sh -c "\"\$PROGRAM\" date typo --table --chains 32 $redirect"
  test ! -s out

  # With nothing to warn of, standard error isn't needed.
  expect_exit 0 sh -c "\"\$PROGRAM\" date site --table --chains 32 $redirect"
  test "$(wc -l < out)" -eq 3
done
