#!/bin/sh
# Whole tables for a spreadsheet.
set -eu
. "$(dirname "$0")/helpers.sh"

# The expected table has a | for each tab.
expect_table() { tr '|' '\t' | expect_output "$@"; }

# Ordinary phases, and a layer with no samples.
given_site ordinary <<'END'
layer pit
layer silt over pit
layer floor over silt
layer roof over floor
sample P1 in pit: 2570 BCE +- 6 weight 3, 2555 BCE +- 4 weight 2
sample P2 in pit: 2560 BCE +- 5 weight 1
sample F1 in floor: 2500 BCE +- 8 weight 1
sample R1 in roof: 2495 BCE +- 8 weight 1
phase First camp: pit
phase Brick house: floor roof
END
expect_table date site --table <<'END'
what|name|with|from|to
start|First camp||-2580|-2555
end|First camp||-2568|-2548
start|Brick house||-2517|-2490
end|Brick house||-2505|-2478
gap|First camp|Brick house|38|71
alone|P1|pit|-2580|-2549
in order|P1|pit|-2580|-2549
alone|P2|pit|-2570|-2550
in order|P2|pit|-2570|-2550
alone|F1|floor|-2516|-2484
in order|F1|floor|-2517|-2490
alone|R1|roof|-2511|-2479
in order|R1|roof|-2505|-2478
END

# Only a bounded phase says how long it lasted, and an overlap is negative.
given_site bounded <<'END'
layer platform
layer street over platform
layer dump over street
sample T1 in platform: 2520 BCE +- 3
sample T2 in platform: 2512 BCE +- 3
sample T3 in platform: 2506 BCE +- 3
sample T4 in street: 2498 BCE +- 3
sample T5 in street: 2490 BCE +- 3
sample T6 in street: 2484 BCE +- 3
sample D1 in dump: 2400 BCE +- 4
phase Platform: platform
bounded phase Walled town: platform street
phase Squatters: dump
END
expect_table date site --table <<'END'
what|name|with|from|to
start|Platform||-2525|-2514
end|Platform||-2511|-2501
start|Walled town||-2571|-2516
end|Walled town||-2488|-2436
lasted|Walled town||32|115
start|Squatters||-2408|-2392
end|Squatters||-2408|-2392
gap|Platform|Walled town|-21|-5
gap|Walled town|Squatters|36|91
alone|T1|platform|-2526|-2514
in order|T1|platform|-2525|-2513
alone|T2|platform|-2518|-2506
in order|T2|platform|-2518|-2506
alone|T3|platform|-2512|-2500
in order|T3|platform|-2512|-2501
alone|T4|street|-2504|-2492
in order|T4|street|-2503|-2492
alone|T5|street|-2496|-2484
in order|T5|street|-2496|-2484
alone|T6|street|-2490|-2478
in order|T6|street|-2491|-2479
alone|D1|dump|-2408|-2392
in order|D1|dump|-2408|-2392
END

# There are no phases, and there's no year 0.
given_site no-phases <<'END'
layer a
layer b over a
layer c over b
sample A in a: 5 BCE +- 2
sample B in b: 1 BCE +- 3
sample C in c: 5 CE +- 2
END
expect_table date - --table <<'END'
what|name|with|from|to
alone|A|a|-9|-1
in order|A|a|-9|-2
alone|B|b|-7|6
in order|B|b|-5|5
alone|C|c|1|9
in order|C|c|2|9
END

# Gaps that are either way round.
given_site either-way-round <<'END'
layer kiln
layer well
layer yard
layer lane over well
sample K in kiln: 2530 BCE +- 3 weight 1, 2470 BCE +- 3 weight 1
sample W1 in well: 2504 BCE +- 3 weight 1
sample W2 in well: 2498 BCE +- 3 weight 1
sample Y1 in yard: 2505 BCE +- 12 weight 1
sample Y2 in yard: 2497 BCE +- 12 weight 1
phase Kiln: kiln
phase Well: well
phase Yard: yard
END
expect_table date site --table <<'END'
what|name|with|from|to
start|Kiln||-2535|-2465
end|Kiln||-2535|-2465
start|Well||-2510|-2499
end|Well||-2503|-2492
start|Yard||-2529|-2489
end|Yard||-2513|-2473
gap either way round|Kiln|Well|0|35
gap either way round|Well|Yard|-12|12
alone|K|kiln|-2535|-2465
in order|K|kiln|-2535|-2465
alone|W1|well|-2510|-2498
in order|W1|well|-2510|-2498
alone|W2|well|-2504|-2492
in order|W2|well|-2504|-2492
alone|Y1|yard|-2529|-2481
in order|Y1|yard|-2529|-2481
alone|Y2|yard|-2521|-2473
in order|Y2|yard|-2521|-2473
END

# Names are never quoted, and the other options still work.
given_site odd-names <<'END'
layer Ḥ-1
layer Ḥ-2 over Ḥ-1
layer M-1
layer M-2 over M-1
sample a,"1" in Ḥ-1: 2540 BCE +- 4
sample a2 in Ḥ-2: 2504 BCE +- 4
sample b1 in M-1: 2500 BCE +- 4
sample b2 in M-2: 2460 BCE +- 4
phase Period I, "early": Ḥ-1 Ḥ-2
phase Period II: M-1 M-2
END
expect_table date --table --chains 40 --seed 3 --keep 600 site <<'END'
what|name|with|from|to
start|Period I, "early"||-2548|-2532
end|Period I, "early"||-2512|-2496
start|Period II||-2508|-2492
end|Period II||-2468|-2452
gap|Period I, "early"|Period II|-7|15
alone|a,"1"|Ḥ-1|-2548|-2532
in order|a,"1"|Ḥ-1|-2548|-2532
alone|a2|Ḥ-2|-2512|-2496
in order|a2|Ḥ-2|-2512|-2496
alone|b1|M-1|-2508|-2492
in order|b1|M-1|-2508|-2492
alone|b2|M-2|-2468|-2452
in order|b2|M-2|-2468|-2452
END

# A bounded phase with stacks of five and two dated layers, which have one to four samples each.
given_site two-stacks <<'END'
layer floor-1
layer floor-2 over floor-1
layer floor-3 over floor-2
layer floor-4 over floor-3
layer floor-5 over floor-4
layer floor-6 over floor-5
layer fill-1
layer fill-2 over fill-1
sample F1 in floor-1: 2500 BCE +- 2
sample F2a in floor-2: 2498 BCE +- 2
sample F2b in floor-2: 2498 BCE +- 2
sample F2c in floor-2: 2498 BCE +- 2
sample F2d in floor-2: 2498 BCE +- 2
sample F4a in floor-4: 2496 BCE +- 2
sample F4b in floor-4: 2496 BCE +- 2
sample F5a in floor-5: 2495 BCE +- 2
sample F5b in floor-5: 2495 BCE +- 2
sample F5c in floor-5: 2495 BCE +- 2
sample F6 in floor-6: 2494 BCE +- 2
sample P1 in fill-1: 2500 BCE +- 2
sample P2a in fill-2: 2499 BCE +- 2
sample P2b in fill-2: 2499 BCE +- 2
sample P2c in fill-2: 2499 BCE +- 2
bounded phase House: floor-1 floor-2 floor-3 floor-4 floor-5 floor-6 fill-1 fill-2
END
expect_table date site --table --chains 512 --keep 2000 <<'END'
what|name|with|from|to
start|House||-2503|-2498
end|House||-2497|-2491
lasted|House||2|11
alone|F1|floor-1|-2504|-2496
in order|F1|floor-1|-2502|-2498
alone|F2a|floor-2|-2502|-2494
in order|F2a|floor-2|-2500|-2496
alone|F2b|floor-2|-2502|-2494
in order|F2b|floor-2|-2500|-2496
alone|F2c|floor-2|-2502|-2494
in order|F2c|floor-2|-2500|-2496
alone|F2d|floor-2|-2502|-2494
in order|F2d|floor-2|-2500|-2496
alone|F4a|floor-4|-2500|-2492
in order|F4a|floor-4|-2498|-2495
alone|F4b|floor-4|-2500|-2492
in order|F4b|floor-4|-2498|-2495
alone|F5a|floor-5|-2499|-2491
in order|F5a|floor-5|-2497|-2493
alone|F5b|floor-5|-2499|-2491
in order|F5b|floor-5|-2497|-2493
alone|F5c|floor-5|-2499|-2491
in order|F5c|floor-5|-2497|-2493
alone|F6|floor-6|-2498|-2490
in order|F6|floor-6|-2497|-2492
alone|P1|fill-1|-2504|-2496
in order|P1|fill-1|-2502|-2498
alone|P2a|fill-2|-2503|-2495
in order|P2a|fill-2|-2501|-2495
alone|P2b|fill-2|-2503|-2495
in order|P2b|fill-2|-2501|-2495
alone|P2c|fill-2|-2503|-2495
in order|P2c|fill-2|-2501|-2495
END
