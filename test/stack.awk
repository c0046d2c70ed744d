# Prints a bounded phase of 50 to 100 years, with its true length in a comment. It takes a `seed`, how
# many layers `deep` its one stack is, and how many sound samples of +- 60 are in `each` layer.
# It needs random.awk.
BEGIN {
  state = 2027 * seed
  lasted = 50 + below(51)
  for (layer = 0; layer < deep; layer++) {
    print "layer L" layer (layer > 0 ? " over L" layer - 1 : "")
    members = members " L" layer
  }

  # The true years are drawn evenly, and then dealt to the layers from the earliest on.
  for (count = 0; count < deep * each; count++) drawn[below(lasted + 1)]++
  for (year = 0; year <= lasted; year++) {
    for (count = drawn[year]; count > 0; count--) {
      center = int(2500 - year + 60 * normal() + 0.5)
      print "sample S" (samples + 1) " in L" int(samples / each) ": " center " BCE +- 60"
      samples++
    }
  }
  print "bounded phase P:" members " # lasted " lasted
}
