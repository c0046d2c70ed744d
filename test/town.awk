# Prints a large town's excavation, which is the load that `date` is tuned on: 8 trenches that are
# each 120 layers deep, in six phases. It needs random.awk.
function one_of(digits) { return substr(digits, 1 + below(length(digits)), 1) + 0 }

function print_samples(layer, year,    count, center, curves, line, spread, weight) {
  for (count = one_of("000011111122222333445"); count > 0; count--) {
    center = year + (below(50) == 0 ? 200 + below(301) : 0)
    line = "sample S" (++samples) " in " layer ":"
    for (curves = one_of("12223334"); curves > 0; curves--) {
      spread = 15 + below(56)
      weight = 1 + below(9)
      if (curves > 1) line = line " " (center - 110 + below(221))
      else line = line " " (center - spread + below(2 * spread + 1))
      line = line " BCE +- " spread " weight " weight (curves > 1 ? "," : "")
    }
    print line
  }
}

BEGIN {
  state = 2027
  for (phase = 0; phase < 6; phase++) {
    if (phase > 0) print "layer silt" phase " over" tops
    tops = members = ""
    for (trench = 0; trench < 8; trench++) {
      for (step = 0; step < 20; step++) {
        depth = 20 * phase + step
        layer = "T" trench "." depth
        under = step > 0 ? " over T" trench "." (depth - 1) : phase > 0 ? " over silt" phase : ""
        if (step > 0 && below(12) == 0) {
          neighbor = trench == 0 ? 1 : trench == 7 ? 6 : trench - 1 + 2 * below(2)
          under = under " T" neighbor "." (depth - 1)
        }
        print "layer " layer under
        print_samples(layer, 3293 - 15 * depth)
        members = members " " layer
      }
      tops = tops " " layer
    }
    print "phase Period " (phase + 1) ":" members
  }
}
