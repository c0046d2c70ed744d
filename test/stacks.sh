#!/bin/sh
# A tall stack doesn't stretch a short bounded phase.
set -eu
. "$(dirname "$0")/helpers.sh"

# 40 samples that are a year apart, in 40 layers. The true length is 39 years.
awk 'BEGIN {
  for (i = 0; i < 40; i++) {
    print "layer L" i (i > 0 ? " over L" i - 1 : "")
    print "sample S" i " in L" i ": " 2500 - i " BCE +- 60"
    members = members " L" i
  }
  print "bounded phase P:" members
}' > stack
"$PROGRAM" date stack > report
grep -Eq '^P +2[1-3]-12[0-2] years$' report || { cat report; exit 1; }

# However its 40 samples are stacked, about 95 of 100 made-up phases' ranges hold the true length.
for deep in 40 20 10 1; do
  for seed in $(seq 100); do
    made_up stack -v seed="$seed" -v deep="$deep" -v each=$((40 / deep)) > stack
    "$PROGRAM" date stack --table --chains 32 --discard 100 --keep 200 > table 2> warnings
    awk '/^bounded/ { truth = $NF } /^lasted/ { print truth, $3, $4 }' stack table
  done > lengths

  held=$(awk '$2 <= $1 && $1 <= $3' lengths | wc -l)
  test "$held" -ge 90 || { echo "$deep layers deep, only $held ranges held the truth"; exit 1; }
done
