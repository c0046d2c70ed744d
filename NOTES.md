# Notes

## Open questions about the spec
None.

## Rules that must always hold
1. Every kept set of dates consists of whole years, including the bounded phases' starts and ends.
2. In every kept set, no sample is older than one in a layer beneath it, however many layers lie
   between them, and even if those have no samples.
3. In every kept set, a bounded phase's start and end enclose all of its samples, and obey these
   orderings, which run through other layers:
   - The start is like a dated layer beneath all of the phase's layers, and the end like one over them all.
   - A layer that's beneath every layer of the phase is beneath its start, and one that's over every
     layer of it is over its end.
   - If every layer of one bounded phase is over every layer of another, its start is over the other's end.
4. Circular orderings are refused, with the loop spelled out. No others are refused as circular.
5. Any chain can be replayed alone from its seed, and gives the very same sets of dates, starts and
   ends, whatever `--chains` is and on any number of cores.
6. The ranges are those that the curves, the orderings and the bounded phases' weights imply: the chains
   favor no years of their own.
7. A phase whose chains disagree is marked unsettled, and a sample that disagrees with its layer is
   named. With `--table`, that's on standard error, and the exit code is 0 only if it was all written.
8. Reordering the phases' lines changes only the order of rows and columns, and which pairs get a gap.
   It changes no figure, wording, mark or replayed year, so a gap reads the same whichever of its phases
   is listed first.
9. A gap is never either way round if a sample of one phase lies beneath a sample of the other.
10. Each figure in the table is the report's, for the same file and options.

## Other rules

### The file
- Lines end with LF or CR LF. Any other line ending is refused, even in a comment.
- The white space around a comment's `#` is what separates words, such as a space or a tab. A no-break
  space doesn't count, on either side.
- Every layer has to be declared. A layer's or a sample's name is one word, no name has `#`, `:` or
  a control character, and no two layers, samples or phases share one.
- BC and AD may be written for BCE and CE. BP is refused, since it usually marks a date that hasn't been
  calibrated.
- A curve's center is a whole year from 60000 BCE to 5000 CE, its deviation is 1 to 10,000 whole
  years, and its weight is from 1e-100 to 1e100.
- A layer may be in several phases, or in none. One that's listed twice in a phase counts once.
- A file with several faults is refused for the first of these:
  1. A line can't be read.
  2. A name is declared twice.
  3. A layer isn't declared.
  4. The orderings are circular. One loop is spelled out, which may not be the shortest.
  5. The site has no samples.
  6. A phase has no samples, bounded or not.
  7. A bounded phase has fewer than 5 samples, or shares a layer with an earlier one. The first such
     phase is refused. If it does both, it's told that it needs 5 samples. If it shares several
     layers, the first that it lists is named.

### The dates
- Every ordering allows equal years, and samples in one layer have no order among themselves.
- Every set of dates that obeys the orderings starts out equally likely, apart from the bounded phases'
  weights. Two samples in each layer of a bounded phase, or its only one, each divide the set's
  likelihood by Y + H, and the layer's other samples each divide it by Y + K. Y is the end minus the
  start. K is the size of the tallest stack that includes the layer, counting only the phase's layers
  that have samples. H is half of K, rounded down, plus 1. A stack's layers lie each over the next,
  directly or not.
- In rule 3, a phase's layers count even if they have no samples, but a start or an end doesn't count as
  a layer. So if each layer of Town is over a different layer of Village, Town may start before Village
  does, and Village may end after Town.
- No start or end is more than a million years from 1 BCE.
- Reordering the file's layers, samples or curves may change a seed's chain.

### The report and the table
- A range leaves out 2.5% at each end, and is one stretch of years even if the dates have two humps.
- Each line is marked unsettled by its own R-hat, and not because a layer above or beneath it is. A phase
  is also unsettled if any of its samples is, a bounded one if its length is, and a gap if either of its
  phases is.
- The advice about an unsettled phase names the seeds of the half-chains whose mean, or spread, was the
  lowest and the highest. If both are in one chain, it says `most of all the two halves of 3000001`.
- A sample with a low agreement is too old if most of its probability is before its kept dates, and
  otherwise too young.
- If a layer's largest groups of samples are the same size, as when its only two share no years, all
  of its samples are named.
- A sample that disagrees in several ways is listed once. A low agreement is given first, then being
  outside its layer's largest group, and only then sharing no years with most of the samples.
- The table's warnings are printed before it, so a reader that stops early, like `head`, can't lose them.
