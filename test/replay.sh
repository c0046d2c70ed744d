#!/bin/sh
# The other tests run vector code a lane at a time. On an optimized build, this checks the real
# vector instructions, by working out each sample's range again from the chains replayed alone.
set -eu

cat > site <<'END'
layer pit
layer fill over pit
layer drain over pit
layer floor over fill drain
sample s1 in pit: 2560 BCE +- 30 weight 2, 2480 BCE +- 20, 2400 BCE +- 50
sample s2 in pit: 2500 BCE +- 600
sample s3 in drain: 2470 BCE +- 40, 2390 BCE +- 15
sample s4 in floor: 2600 BCE +- 70
sample s5 in floor: 2300 BCE +- 300
END

range_of() {
  cut -f "$1" kept | sort -n | awk 'NR == 35 { first = -$1 } NR == 1365 { print first "-" (-$1) }'
}

check_site() {
  "$PROGRAM" date site --seed 4 --chains 70 --keep 20 > report
  for seed in $(seq 4000000 4000069); do
    "$PROGRAM" replay site "$seed" --keep 20 | tail -n +2
  done > kept
  test "$(wc -l < kept)" -eq 1400

  awk '$1 > $3 || $2 > $3 || $3 > $4 || $3 > $5 { print "out of order: " $0; exit 1 }' kept

  for column in 1 2 3 4 5; do
    range=$(range_of "$column")
    reported=$(awk -v name="s$column" '$1 == name && $4 == "BCE" { print $5 }' report)
    if [ "$range" != "$reported" ]; then
      echo "s$column: the report says $reported, but the replays give $range"
      exit 1
    fi
  done
}

check_site

# This sample is too far from the rest for narrow lanes, so the wide ones get their turn.
printf 'layer cave\nsample s6 in cave: 45000 BCE +- 900\n' >> site
check_site

# So do a bounded phase's start and end, which are a replay's last two columns.
printf 'bounded phase House: pit drain floor\n' >> site
check_site
awk '$7 > $1 || $7 > $2 || $4 > $8 || $5 > $8 { print "not enclosed: " $0; exit 1 }' kept
grep -Eq "^House +$(range_of 7) BCE +$(range_of 8) BCE" report
