#!/bin/sh
# Sites and runs that are far larger than a real excavation's.
set -eu

# 1,000 samples in 100 layers. A layer lasts 30 years, and nobody lived there from 3500 to 3200 BCE.
awk 'BEGIN {
  for (i = 0; i < 100; i++) {
    print "layer L" i (i > 0 ? " over L" i - 1 : "")
    phase[i >= 50] = phase[i >= 50] " L" i
    for (j = 0; j < 10; j++) {
      year = 5000 - 30 * i - 3 * j - (i >= 50 ? 300 : 0)
      printf "sample S%d.%d in L%d: %d BCE +- 20, %d BCE +- 20\n", i, j, i, year - 15, year + 15
    }
  }
  print "phase Early:" phase[0]
  print "phase Late:" phase[1]
}' > mound
"$PROGRAM" date mound --discard 100 --sweeps 5 > report
test "$(grep -c '^S[0-9].*%$' report)" -eq 1000

# A separate sampler, which drew each date straight from its curves, put the gap at 202-274 years.
grep -Eq '^Early +Late +20[1-3]-27[3-5] years$' report

# 50,000 samples in one layer, with a stray on each side that a vague date joins to the rest.
awk 'BEGIN {
  print "layer pit\nsample vague in pit: 2500 BCE +- 900"
  print "sample early in pit: 3300 BCE +- 30\nsample late in pit: 1700 BCE +- 30"
  for (i = 3; i < 50000; i++) print "sample S" i " in pit: " 2490 + i % 21 " BCE +- 30"
}' > pit
"$PROGRAM" date pit --chains 32 --discard 10 --keep 10 --sweeps 5 > report
test "$(grep -c ' shares no years ' report)" -eq 2
test "$(grep -Ec '^  (early|late) shares no years with most of the samples in pit$' report)" -eq 2

# The same layer, as a bounded phase.
echo 'bounded phase Pit: pit' >> pit
"$PROGRAM" date pit --chains 32 --discard 2 --keep 4 --sweeps 2 > report
test "$(grep -c '^S[0-9]' report)" -eq 49997

# Its table has every row, and its warnings every sample that the report marks.
"$PROGRAM" date pit --chains 32 --discard 2 --keep 4 --sweeps 2 --table > table 2> warnings
test "$(wc -l < table)" -eq 100004
test "$(grep -c '^Sample .* is UNSETTLED$' warnings)" -eq "$(grep -c '%  *UNSETTLED$' report)"

# An ordering holds through 100,000 layers that have no samples.
awk 'BEGIN {
  for (i = 100000; i > 0; i--) print "layer L" i " over L" i - 1
  print "layer L0\nsample low in L0: 2500 BCE +- 50\nsample high in L100000: 2500 BCE +- 50"
}' > shaft
"$PROGRAM" date shaft --discard 0 --keep 100 --sweeps 1 > report
"$PROGRAM" replay shaft 1 --discard 0 --keep 100 --sweeps 2 > kept
test "$(awk 'NR > 1 && $1 <= $2' kept | wc -l)" -eq 100

# A bounded phase may have all of those layers.
awk 'BEGIN {
  for (i = 1; i <= 3; i++) print "sample S" i " in L" 25000 * i ": 2500 BCE +- 50"
  printf "bounded phase Shaft:"
  for (i = 0; i <= 100000; i++) printf " L%d", i
}' >> shaft
"$PROGRAM" replay shaft 1 --discard 0 --keep 10 --sweeps 2 > kept
test "$(awk 'NR > 1 && $6 <= $1 && $1 <= $3 && $3 <= $5 && $5 <= $7' kept | wc -l)" -eq 10

# Each of 1,000 bounded phases ends before the next starts.
awk 'BEGIN {
  for (i = 0; i < 1000; i++) {
    print "layer L" i (i > 0 ? " over L" i - 1 : "") "\nbounded phase P" i ": L" i
    for (j = 0; j < 5; j++) print "sample S" i "." j " in L" i ": " 55000 - 50 * i " BCE +- 40"
  }
}' > pile
"$PROGRAM" date pile --chains 32 --discard 2 --keep 4 --sweeps 2 > report
test "$(grep -Ec '^P[0-9]+ +P[0-9]+ +[0-9]+-[0-9]+ years' report)" -eq 999

# The most chains and the most kept sets, on the widest and furthest curves.
cat > extremes <<'END'
layer a
layer b over a
sample first in a: 60000 BCE +- 10000
sample last in b: 5000 CE +- 10000 weight 1e100, 60000 BCE +- 1 weight 1e-100
phase A: a
phase B: b
END
"$PROGRAM" date extremes --seed 4294967295 --chains 1000000 --discard 0 --keep 4 --sweeps 1 > report
grep -q 'seeds 4294967295000000 to 4294967295999999' report
"$PROGRAM" date extremes --chains 32 --keep 1000000 --sweeps 1 > report
grep -Eq '^A +79[56][0-9]{2}-40[34][0-9]{2} BCE' report

# The fewest samples on those curves leave a start and an end free to go as far as years do.
awk 'BEGIN {
  print "layer a\nbounded phase A: a"
  for (i = 0; i < 5; i++) print "sample S" i " in a: " (i % 2 ? "5000 CE" : "60000 BCE") " +- 10000"
}' > extremes
"$PROGRAM" date extremes --chains 32 --keep 200000 --sweeps 1 > report
grep -Eq '^A +6[0-9]{4}-3[0-9]{5} years$' report
