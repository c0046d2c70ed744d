#!/bin/sh
# Sites whose phases are all bounded settle with the default options, though many of their chains begin
# with a phase squeezed into one year. This takes seconds under --thorough, which builds with vectors,
# and minutes without.
set -eu
. "$(dirname "$0")/helpers.sh"

# Each line has a seed, the shortest and longest phase, how many layers deep, and whether there's silt.
while read -r seed shortest longest deep silt; do
  made_up mound -v seed="$seed" -v shortest="$shortest" -v longest="$longest" -v deep="$deep" \
    -v silt="$silt" > mound
  test "$(grep -c '^sample' mound)" -eq 400
  "$PROGRAM" date mound > report
  if grep UNSETTLED report; then exit 1; fi
  awk '/^bounded/ { print $NF }' mound >> truths
  awk '/^P[0-5] +[0-9]+-[0-9]+ years$/ { print $2 }' report >> ranges
done <<'END'
1 120 300 8 1
2 100 250 5 0
3 15 80 6 1
4 5 60 1 0
5 60 200 20 1
END

# About 27 of the 30 ranges should hold the true length.
held=$(paste -d - truths ranges | awk -F - '$2 <= $1 && $1 <= $3' | wc -l)
test "$(wc -l < ranges)" -eq 30
test "$held" -ge 24

# The large town's periods each lasted 300 years.
made_up town | sed 's/^phase/bounded phase/' > town
"$PROGRAM" date town > report
if grep UNSETTLED report; then exit 1; fi
test "$(grep -Ec '^Period [1-6] +2[0-9]{2}-3[0-9]{2} years$' report)" -eq 6
