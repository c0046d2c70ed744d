#!/bin/sh
# Whole reports for sites with bounded phases. Their figures come from very long runs of another
# sampler, and none is near a rounding edge.
set -eu
. "$(dirname "$0")/helpers.sh"

# One layer, so K is 1.
given_site one-layer <<'END'
layer pit
sample P1 in pit: 2501 BCE +- 1
sample P2 in pit: 2500 BCE +- 2
sample P3 in pit: 2500 BCE +- 2
sample P4 in pit: 2500 BCE +- 2
sample P5 in pit: 2499 BCE +- 1
bounded phase Camp: pit
END
expect_output date site --chains 512 --keep 2000 <<'END'
95% ranges from 512 chains (seeds 1000000 to 1000511, --discard 500 --keep 2000 --sweeps 40)

Phase  Start          End
Camp   2507-2499 BCE  2501-2493 BCE

Bounded phase  Lasted
Camp           0-13 years

Sample  Layer  Alone          In order       Agreement
P1      pit    2503-2499 BCE  2502-2499 BCE  97%
P2      pit    2504-2496 BCE  2502-2498 BCE  122%
P3      pit    2504-2496 BCE  2502-2498 BCE  122%
P4      pit    2504-2496 BCE  2502-2498 BCE  122%
P5      pit    2501-2497 BCE  2501-2498 BCE  97%

No sample disagrees with its layer.
END

# A stack of three dated layers, beside a pit that's in no stack.
given_site stack-and-pit <<'END'
layer floor-1
layer ash over floor-1
layer floor-2 over ash
layer floor-3 over floor-2
layer pit
sample F1 in floor-1: 2453 BCE +- 1
sample F2 in floor-1: 2453 BCE +- 1
sample F3 in floor-2: 2450 BCE +- 1
sample F4 in floor-2: 2450 BCE +- 1
sample F5 in floor-3: 2447 BCE +- 1
sample F6 in floor-3: 2447 BCE +- 1
sample P1 in pit: 2450 BCE +- 2
sample P2 in pit: 2450 BCE +- 2
sample P3 in pit: 2450 BCE +- 2
sample P4 in pit: 2450 BCE +- 2
bounded phase House: floor-1 ash floor-2 floor-3 pit
END
expect_output date site --chains 512 --keep 10000 --sweeps 10 <<'END'
95% ranges from 512 chains (seeds 1000000 to 1000511, --discard 500 --keep 10000 --sweeps 10)

Phase  Start          End
House  2457-2452 BCE  2448-2443 BCE

Bounded phase  Lasted
House          4-12 years

Sample  Layer    Alone          In order       Agreement
F1      floor-1  2455-2451 BCE  2454-2451 BCE  99%
F2      floor-1  2455-2451 BCE  2454-2451 BCE  99%
F3      floor-2  2452-2448 BCE  2452-2448 BCE  102%
F4      floor-2  2452-2448 BCE  2452-2448 BCE  102%
F5      floor-3  2449-2445 BCE  2449-2446 BCE  99%
F6      floor-3  2449-2445 BCE  2449-2446 BCE  99%
P1      pit      2454-2446 BCE  2453-2447 BCE  107%
P2      pit      2454-2446 BCE  2453-2447 BCE  107%
P3      pit      2454-2446 BCE  2453-2447 BCE  107%
P4      pit      2454-2446 BCE  2453-2447 BCE  107%

No sample disagrees with its layer.
END

# A layer with no samples lies between the two phases.
given_site silt-between <<'END'
layer hearths
layer silt over hearths
layer platform over silt
sample V1 in hearths: 2604 BCE +- 1
sample V2 in hearths: 2604 BCE +- 1
sample V3 in hearths: 2604 BCE +- 1
sample V4 in hearths: 2602 BCE +- 1
sample V5 in hearths: 2602 BCE +- 1
sample V6 in hearths: 2602 BCE +- 1
sample V7 in hearths: 2602 BCE +- 1
sample T1 in platform: 2598 BCE +- 1
sample T2 in platform: 2598 BCE +- 1
sample T3 in platform: 2598 BCE +- 1
sample T4 in platform: 2598 BCE +- 1
sample T5 in platform: 2596 BCE +- 1
sample T6 in platform: 2596 BCE +- 1
sample T7 in platform: 2596 BCE +- 1
bounded phase Village: hearths
bounded phase Town: platform
END
expect_output date site --chains 512 --keep 2000 <<'END'
95% ranges from 512 chains (seeds 1000000 to 1000511, --discard 500 --keep 2000 --sweeps 40)

Phase    Start          End
Village  2606-2603 BCE  2603-2600 BCE
Town     2600-2597 BCE  2597-2594 BCE

Bounded phase  Lasted
Village        0-6 years
Town           0-6 years

Between  And   Gap
Village  Town  1-6 years

Sample  Layer     Alone          In order       Agreement
V1      hearths   2606-2602 BCE  2605-2602 BCE  95%
V2      hearths   2606-2602 BCE  2605-2602 BCE  95%
V3      hearths   2606-2602 BCE  2605-2602 BCE  95%
V4      hearths   2604-2600 BCE  2604-2601 BCE  102%
V5      hearths   2604-2600 BCE  2604-2601 BCE  102%
V6      hearths   2604-2600 BCE  2604-2601 BCE  102%
V7      hearths   2604-2600 BCE  2604-2601 BCE  102%
T1      platform  2600-2596 BCE  2599-2596 BCE  102%
T2      platform  2600-2596 BCE  2599-2596 BCE  102%
T3      platform  2600-2596 BCE  2599-2596 BCE  102%
T4      platform  2600-2596 BCE  2599-2596 BCE  102%
T5      platform  2598-2594 BCE  2598-2595 BCE  95%
T6      platform  2598-2594 BCE  2598-2595 BCE  95%
T7      platform  2598-2594 BCE  2598-2595 BCE  95%

No sample disagrees with its layer.
END

# The same, with the phases listed from the top down.
{ grep -v 'phase Village' site; grep 'phase Village' site; } > swapped
given_site silt-between-swapped < swapped
expect_output date site --chains 512 --keep 2000 <<'END'
95% ranges from 512 chains (seeds 1000000 to 1000511, --discard 500 --keep 2000 --sweeps 40)

Phase    Start          End
Town     2600-2597 BCE  2597-2594 BCE
Village  2606-2603 BCE  2603-2600 BCE

Bounded phase  Lasted
Town           0-6 years
Village        0-6 years

Between  And      Gap
Town     Village  1-6 years

Sample  Layer     Alone          In order       Agreement
V1      hearths   2606-2602 BCE  2605-2602 BCE  95%
V2      hearths   2606-2602 BCE  2605-2602 BCE  95%
V3      hearths   2606-2602 BCE  2605-2602 BCE  95%
V4      hearths   2604-2600 BCE  2604-2601 BCE  102%
V5      hearths   2604-2600 BCE  2604-2601 BCE  102%
V6      hearths   2604-2600 BCE  2604-2601 BCE  102%
V7      hearths   2604-2600 BCE  2604-2601 BCE  102%
T1      platform  2600-2596 BCE  2599-2596 BCE  102%
T2      platform  2600-2596 BCE  2599-2596 BCE  102%
T3      platform  2600-2596 BCE  2599-2596 BCE  102%
T4      platform  2600-2596 BCE  2599-2596 BCE  102%
T5      platform  2598-2594 BCE  2598-2595 BCE  95%
T6      platform  2598-2594 BCE  2598-2595 BCE  95%
T7      platform  2598-2594 BCE  2598-2595 BCE  95%

No sample disagrees with its layer.
END

# Each of the town's layers is over only some of the village's, so the two may overlap.
given_site overlapping <<'END'
layer hearths
layer midden
layer street over midden
layer platform over hearths
sample V1 in hearths: 2603 BCE +- 1
sample V2 in hearths: 2603 BCE +- 1
sample V3 in hearths: 2603 BCE +- 1
sample V4 in hearths: 2603 BCE +- 1
sample V5 in midden: 2601 BCE +- 1
sample V6 in midden: 2601 BCE +- 1
sample V7 in midden: 2601 BCE +- 1
sample T1 in street: 2599 BCE +- 1
sample T2 in street: 2599 BCE +- 1
sample T3 in street: 2599 BCE +- 1
sample T4 in platform: 2597 BCE +- 1
sample T5 in platform: 2597 BCE +- 1
sample T6 in platform: 2597 BCE +- 1
sample T7 in platform: 2597 BCE +- 1
bounded phase Village: hearths midden
bounded phase Town: platform street
END
expect_output date site --chains 512 --keep 2000 <<'END'
95% ranges from 512 chains (seeds 1000000 to 1000511, --discard 500 --keep 2000 --sweeps 40)

Phase    Start          End
Village  2606-2602 BCE  2602-2599 BCE
Town     2601-2598 BCE  2598-2594 BCE

Bounded phase  Lasted
Village        0-6 years
Town           0-6 years

Between  And   Gap
Village  Town  up to 4 years, or an overlap of up to 1

Sample  Layer     Alone          In order       Agreement
V1      hearths   2605-2601 BCE  2604-2601 BCE  102%
V2      hearths   2605-2601 BCE  2604-2601 BCE  102%
V3      hearths   2605-2601 BCE  2604-2601 BCE  102%
V4      hearths   2605-2601 BCE  2604-2601 BCE  102%
V5      midden    2603-2599 BCE  2603-2600 BCE  95%
V6      midden    2603-2599 BCE  2603-2600 BCE  95%
V7      midden    2603-2599 BCE  2603-2600 BCE  95%
T1      street    2601-2597 BCE  2600-2597 BCE  95%
T2      street    2601-2597 BCE  2600-2597 BCE  95%
T3      street    2601-2597 BCE  2600-2597 BCE  95%
T4      platform  2599-2595 BCE  2599-2596 BCE  102%
T5      platform  2599-2595 BCE  2599-2596 BCE  102%
T6      platform  2599-2595 BCE  2599-2596 BCE  102%
T7      platform  2599-2595 BCE  2599-2596 BCE  102%

No sample disagrees with its layer.
END

# The silt is beneath all of the phase, but the grave is over only some of it.
given_site partly-covered <<'END'
layer silt
layer yard over silt
layer kiln over silt
layer grave over kiln
sample S1 in silt: 8 BCE +- 1
sample Y1 in yard: 4 BCE +- 1
sample Y2 in yard: 4 BCE +- 1
sample Y3 in yard: 4 BCE +- 1
sample K1 in kiln: 2 CE +- 1
sample K2 in kiln: 2 CE +- 1
sample K3 in kiln: 2 CE +- 1
sample G1 in grave: 4 CE +- 1
bounded phase Workshop: yard kiln
phase Kiln alone: kiln
END
expect_output date site --chains 512 --keep 2000 <<'END'
95% ranges from 512 chains (seeds 1000000 to 1000511, --discard 500 --keep 2000 --sweeps 40)

Phase       Start       End
Workshop    8-3 BCE     1-10 CE
Kiln alone  1 BCE-2 CE  1-4 CE

Bounded phase  Lasted
Workshop       4-15 years

Between   And         Gap
Workshop  Kiln alone  an overlap of 0-3 years

Sample  Layer  Alone       In order    Agreement
S1      silt   10-6 BCE    10-6 BCE    100%
Y1      yard   6-2 BCE     5-2 BCE     103%
Y2      yard   6-2 BCE     5-2 BCE     103%
Y3      yard   6-2 BCE     5-2 BCE     103%
K1      kiln   1 BCE-4 CE  1 BCE-3 CE  103%
K2      kiln   1 BCE-4 CE  1 BCE-3 CE  103%
K3      kiln   1 BCE-4 CE  1 BCE-3 CE  103%
G1      grave  2-6 CE      2-6 CE      102%

No sample disagrees with its layer.
END
