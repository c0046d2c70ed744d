# An invented Harappan town. None of these dates is real.

phase Kot Diji village: first-hearths mud-floor
phase Walled town: platform floor-1 floor-2 street drain
phase Late occupation: rubble-floor kiln

layer first-hearths
sample K1 in first-hearths: 2860 BCE +- 30 weight 0.3, 2760 BCE +- 60 weight 0.7
sample K2 in first-hearths: 2890 BCE +- 25 weight 0.4, 2800 BCE +- 45 weight 0.6

layer mud-floor over first-hearths
sample K3 in mud-floor: 2840 BCE +- 20 weight 0.2, 2730 BCE +- 50 weight 0.6, 2630 BCE +- 25 weight 0.2
sample K4 in mud-floor: 2780 BCE +- 45 weight 0.5, 2680 BCE +- 40 weight 0.5

# Nothing in the silt could be dated, but it still puts the town over the village.
layer flood-silt over mud-floor

layer platform over flood-silt
sample T1 in platform: 2570 BCE +- 35 weight 0.6, 2490 BCE +- 25 weight 0.4
sample T2 in platform: 2540 BCE +- 55

# The house and the street never touch, so neither is known to be older.
layer floor-1 over platform
sample T3 in floor-1: 2550 BCE +- 25 weight 0.3, 2440 BCE +- 50 weight 0.7
sample T4 in floor-1: 2450 BCE +- 20 weight 0.4, 2380 BCE +- 45 weight 0.6
layer floor-2 over floor-1
sample T5 in floor-2: 2420 BCE +- 35 weight 0.4, 2310 BCE +- 45 weight 0.6
sample T6 in floor-2: 2560 BCE +- 80   # a roof beam, perhaps reused

layer street over platform
sample T7 in street: 2530 BCE +- 30 weight 0.3, 2420 BCE +- 60 weight 0.7
layer drain over street
sample T8 in drain: 2400 BCE +- 40 weight 0.3, 2280 BCE +- 50 weight 0.7

layer rubble-floor over floor-2 drain
sample L1 in rubble-floor: 2120 BCE +- 30 weight 0.3, 2010 BCE +- 50 weight 0.7
layer kiln over rubble-floor
sample L2 in kiln: 2090 BCE +- 35 weight 0.4, 1970 BCE +- 40 weight 0.6
sample L3 in kiln: 1930 BCE +- 55
