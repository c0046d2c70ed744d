#!/bin/sh
# Whole reports for phases whose order may be unknown.
set -eu
. "$(dirname "$0")/helpers.sh"

# No ordering joins these, and they may be of one date.
given_site twins <<'END'
layer mound-floor
layer town-floor
sample A in mound-floor: 2500 BCE +- 100
sample B in town-floor: 2500 BCE +- 100
phase Citadel: mound-floor
phase Lower town: town-floor
END
expect_output date site <<'END'
95% ranges from 128 chains (seeds 1000000 to 1000127, --discard 500 --keep 1000 --sweeps 40)

Phase       Start          End
Citadel     2695-2304 BCE  2695-2304 BCE
Lower town  2698-2304 BCE  2698-2304 BCE

Between  And         Gap
Citadel  Lower town  up to 316 years either way round

Sample  Layer        Alone          In order       Agreement
A       mound-floor  2696-2304 BCE  2695-2304 BCE  100%
B       town-floor   2696-2304 BCE  2698-2304 BCE  99%

No sample disagrees with its layer.
END

# These may also overlap.
given_site overlapping-twins <<'END'
layer mound-floor
layer town-floor
sample A1 in mound-floor: 2500 BCE +- 60
sample A2 in mound-floor: 2480 BCE +- 60
sample B1 in town-floor: 2510 BCE +- 60
sample B2 in town-floor: 2490 BCE +- 60
phase Lower town: town-floor
phase Citadel: mound-floor
END
expect_output date site <<'END'
95% ranges from 128 chains (seeds 1000000 to 1000127, --discard 500 --keep 1000 --sweeps 40)

Phase       Start          End
Lower town  2636-2439 BCE  2560-2364 BCE
Citadel     2626-2430 BCE  2550-2354 BCE

Between     And      Gap
Lower town  Citadel  up to 86 years either way round, or an overlap of up to 105

Sample  Layer        Alone          In order       Agreement
A1      mound-floor  2618-2382 BCE  2618-2383 BCE  99%
A2      mound-floor  2598-2362 BCE  2598-2362 BCE  100%
B1      town-floor   2628-2392 BCE  2627-2393 BCE  99%
B2      town-floor   2608-2372 BCE  2607-2372 BCE  100%

No sample disagrees with its layer.
END

# An ordering settles the first gap, and the dates alone settle the second.
given_site settled-order <<'END'
layer camp
layer floor
layer silt over floor
layer kiln over silt
sample C in camp: 2900 BCE +- 40
sample F in floor: 2500 BCE +- 60
sample K in kiln: 2500 BCE +- 60
phase Workshop: kiln
phase House: floor
phase Camp: camp
END
expect_output date site <<'END'
95% ranges from 128 chains (seeds 1000000 to 1000127, --discard 500 --keep 1000 --sweeps 40)

Phase     Start          End
Workshop  2560-2366 BCE  2560-2366 BCE
House     2634-2440 BCE  2634-2440 BCE
Camp      2979-2822 BCE  2979-2822 BCE

Between   And    Gap
Workshop  House  2-190 years
House     Camp   238-489 years

Sample  Layer  Alone          In order       Agreement
C       camp   2978-2822 BCE  2979-2822 BCE  99%
F       floor  2618-2382 BCE  2634-2440 BCE  100%
K       kiln   2618-2382 BCE  2560-2366 BCE  99%

No sample disagrees with its layer.
END

# Just one set in 40 has Well before Gate, which isn't enough.
given_site one-in-forty <<'END'
layer a
layer b
layer c
sample A in a: 2600 BCE +- 40
sample B in b: 2500 BCE +- 40
sample C in c: 2400 BCE +- 40
phase Gate: a
phase Well: b
phase Kiln: c
END
expect_output date site --chains 2 --seed 44 --discard 10 --keep 20 --sweeps 40 <<'END'
95% ranges from 2 chains (seeds 44000000 to 44000001, --discard 10 --keep 20 --sweeps 40)

Phase  Start          End
Gate   2675-2552 BCE  2675-2552 BCE
Well   2591-2429 BCE  2591-2429 BCE
Kiln   2485-2324 BCE  2485-2324 BCE

Between  And   Gap
Gate     Well  13-189 years
Well     Kiln  up to 184 years either way round

Sample  Layer  Alone          In order       Agreement
A       a      2678-2522 BCE  2675-2552 BCE  107%
B       b      2578-2422 BCE  2591-2429 BCE  102%
C       c      2478-2322 BCE  2485-2324 BCE  101%

No sample disagrees with its layer.
END

# Two bounded phases that no ordering joins, whose gap is on the edge of being either way round.
awk 'BEGIN {
  print "layer a\nlayer b"
  for (i = 1; i <= 5; i++) print "sample A" i " in a: 2500 BCE +- 50\nsample B" i " in b: 2484 BCE +- 50"
}' > base
given_site bounded-twins < base

# Prints their gap, given each phase and its layer in the order that they're listed.
gap_between() {
  printf 'bounded phase %s: %s\n' "$@" | cat site - | "$PROGRAM" date - > printed ||
    fail "it exited with $?"
  sed -n "s/^$1  *$3  *//p" printed
}

listed=$(gap_between Citadel a Town b)
swapped=$(gap_between Town b Citadel a)
test -n "$listed" || fail "there's no gap"
test "$swapped" = "$listed" || fail "the gap is '$listed', but '$swapped' with the phases swapped"
