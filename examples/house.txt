layer pit
layer floor over pit
layer roof over floor

sample seed in pit: 2570 BCE +- 35 weight 0.6, 2490 BCE +- 25 weight 0.4
sample bone in floor: 2480 BCE +- 60
sample grain in floor: 2450 BCE +- 40
sample beam in roof: 2540 BCE +- 50

phase Camp: pit
phase House: floor roof
