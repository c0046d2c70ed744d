#!/bin/sh
# A tall stack doesn't stretch a short bounded phase.
set -eu

# 40 samples that are a year apart, in 40 layers. The true length is 39 years.
awk 'BEGIN {
  for (i = 0; i < 40; i++) {
    print "layer L" i (i > 0 ? " over L" i - 1 : "")
    print "sample S" i " in L" i ": " 2500 - i " BCE +- 60"
    members = members " L" i
  }
  print "bounded phase P:" members
}' > stack
"$PROGRAM" date stack > report
grep -Eq '^P +2[1-3]-12[0-2] years$' report || { cat report; exit 1; }
