# Prints a mound of 400 sound samples, in four trenches and six bounded phases, with each phase's true
# length in a comment. It takes a `seed`, the `shortest` and `longest` that a phase may last, how many
# layers `deep` a phase is, and whether `silt` joins the trenches between phases. It needs random.awk.

# The true year is drawn from one of its curves. One sample in 50 is very vague.
function print_sample(layer, year,    spread, center, line) {
  spread = below(50) == 0 ? 300 + below(400) : 20 + below(51)
  center = int(year + spread * normal() + 0.5)
  line = "sample S" (++samples) " in " layer ": " center " BCE +- " spread
  if (below(3) > 0) line = line ", " (center - 110 + below(221)) " BCE +- " spread
  print line
}

BEGIN {
  state = 2027 * seed
  year = 3300
  for (phase = 0; phase < 6; phase++) {
    if (silt && phase > 0) print "layer silt" phase " over " top[0], top[1], top[2], top[3]
    members = ""
    for (trench = 0; trench < 4; trench++) {
      if (silt && phase > 0) top[trench] = "silt" phase
      for (step = 0; step < deep; step++) {
        layer = "T" trench "." phase "." step
        print "layer " layer (top[trench] == "" ? "" : " over " top[trench])
        top[trench] = layer
        members = members " " layer
      }
    }
    lasted = shortest + below(longest - shortest + 1)
    while (samples < 400 * (phase + 1) / 6) {
      share = below(1000) / 1000
      print_sample("T" below(4) "." phase "." int(share * deep), year - share * lasted)
    }
    print "bounded phase P" phase ":" members " # lasted " lasted
    year -= lasted + below(60)
  }
}
