#!/bin/sh
# Whole reports for layers in which a vague date overlaps both a stray and the rest.
set -eu
. "$(dirname "$0")/helpers.sh"

# V doesn't hide X.
given_site vague-date <<'END'
layer pit
sample A in pit: 2500 BCE +- 30
sample B in pit: 2510 BCE +- 30
sample C in pit: 2490 BCE +- 30
sample D in pit: 2500 BCE +- 30
sample V in pit: 2750 BCE +- 150
sample X in pit: 3050 BCE +- 30
phase Camp: pit
END
expect_output date site <<'END'
95% ranges from 128 chains (seeds 1000000 to 1000127, --discard 500 --keep 1000 --sweeps 40)

Phase  Start          End
Camp   3113-2992 BCE  2507-2416 BCE

Sample  Layer  Alone          In order       Agreement
A       pit    2559-2441 BCE  2558-2441 BCE  99%
B       pit    2569-2451 BCE  2569-2451 BCE  99%
C       pit    2549-2431 BCE  2549-2431 BCE  99%
D       pit    2559-2441 BCE  2559-2442 BCE  99%
V       pit    3044-2456 BCE  3044-2457 BCE  100%
X       pit    3109-2991 BCE  3109-2991 BCE  99%

Samples that disagree with their layer:
  X shares no years with most of the samples in pit
END

# Half of the pit isn't most of it, and no year is in most of the midden's ranges.
given_site no-majority <<'END'
layer pit
sample A in pit: 2500 BCE +- 30
sample B in pit: 2510 BCE +- 30
sample V in pit: 2750 BCE +- 150
sample X in pit: 3050 BCE +- 30
layer midden
sample M1 in midden: 2600 BCE +- 30
sample M2 in midden: 2550 BCE +- 30
sample M3 in midden: 2500 BCE +- 30
sample M4 in midden: 2450 BCE +- 30
sample M5 in midden: 2400 BCE +- 30
sample M6 in midden: 2350 BCE +- 30
sample M7 in midden: 2300 BCE +- 30
END
expect_output date site <<'END'
95% ranges from 128 chains (seeds 1000000 to 1000127, --discard 500 --keep 1000 --sweeps 40)

Sample  Layer   Alone          In order       Agreement
A       pit     2559-2441 BCE  2559-2441 BCE  99%
B       pit     2569-2451 BCE  2569-2451 BCE  99%
V       pit     3044-2456 BCE  3045-2457 BCE  100%
X       pit     3109-2991 BCE  3109-2991 BCE  99%
M1      midden  2659-2541 BCE  2659-2541 BCE  99%
M2      midden  2609-2491 BCE  2609-2492 BCE  100%
M3      midden  2559-2441 BCE  2559-2441 BCE  100%
M4      midden  2509-2391 BCE  2509-2391 BCE  100%
M5      midden  2459-2341 BCE  2459-2341 BCE  99%
M6      midden  2409-2291 BCE  2409-2291 BCE  100%
M7      midden  2359-2241 BCE  2359-2241 BCE  100%

No sample disagrees with its layer.
END

# Y shares no years with any other sample, and is listed once. The lowest agreement is first.
given_site several-strays <<'END'
layer pit
sample A in pit: 2500 BCE +- 30
sample B in pit: 2510 BCE +- 30
sample C in pit: 2490 BCE +- 30
sample D in pit: 2500 BCE +- 30
sample V in pit: 2750 BCE +- 150
sample X in pit: 3050 BCE +- 30
sample Y in pit: 4500 BCE +- 30
layer floor over pit
sample E in floor: 2200 BCE +- 30
sample F in floor: 2210 BCE +- 30
sample G in floor: 2190 BCE +- 30
sample W in floor: 2000 BCE +- 120
sample Z in floor: 1800 BCE +- 30
layer roof over floor
sample R in roof: 1850 BCE +- 45
END
expect_output date site <<'END'
95% ranges from 128 chains (seeds 1000000 to 1000127, --discard 500 --keep 1000 --sweeps 40)

Sample  Layer  Alone          In order       Agreement
A       pit    2559-2441 BCE  2559-2441 BCE  99%
B       pit    2569-2451 BCE  2568-2451 BCE  100%
C       pit    2549-2431 BCE  2549-2432 BCE  100%
D       pit    2559-2441 BCE  2559-2441 BCE  100%
V       pit    3044-2456 BCE  3043-2455 BCE  100%
X       pit    3109-2991 BCE  3109-2991 BCE  99%
Y       pit    4559-4441 BCE  4559-4441 BCE  99%
E       floor  2259-2141 BCE  2259-2141 BCE  100%
F       floor  2269-2151 BCE  2269-2151 BCE  99%
G       floor  2249-2131 BCE  2249-2132 BCE  100%
W       floor  2235-1765 BCE  2239-1822 BCE  103%
Z       floor  1859-1741 BCE  1875-1773 BCE  89%
R       roof   1938-1762 BCE  1851-1732 BCE  70%

Samples that disagree with their layer:
  Z shares no years with most of the samples in floor
  X shares no years with most of the samples in pit
  Y shares no years with the other samples in pit
END
