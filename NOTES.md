# Notes

## Open questions about the spec
None.

## Rules that must always hold
1. Every kept set of dates consists of whole years.
2. In every kept set, no sample is older than one in a layer beneath it, however many layers lie
   between them, and even if those have no samples.
3. Circular orderings are refused, with the loop spelled out. No others are refused as circular.
4. Any chain can be replayed alone from its seed, and gives the very same sets of dates.
5. A phase whose chains disagree is marked unsettled.
6. The ranges are those that the curves and the orderings imply: the chains favor no years of their own.
7. A sample that disagrees with its layer is named.
8. A gap reads the same whichever of its phases is listed first, and is never either way round if a
   sample of one lies beneath a sample of the other.

## Other rules
- Two layers, one over the other, may date to the same year.
- Every set of dates that obeys the orderings starts out equally likely, and a phase runs from its
  earliest sample to its latest. There are no phase boundaries of the kind that OxCal has.
- A sample that disagrees with its layer still counts, until the diggers leave it out.
- Each line is marked unsettled by its own R-hat, with the limit at 1.05, and not because a layer above
  or beneath it is. A phase is also unsettled if any of its samples is, and a gap is if either of its
  phases is.
- A range leaves out 2.5% at each end, and is one stretch of years even if the dates have two humps.
- There's no year 0. BC and AD may be written for BCE and CE. BP is refused, since it usually marks a
  date that hasn't been calibrated.
- A curve's center is a whole year from 60000 BCE to 5000 CE, its deviation is 1 to 10,000 whole
  years, and its weight is from 1e-100 to 1e100.
- Every layer has to be declared. A layer's or a sample's name is one word, no name has `#`, `:` or
  a control character, and no two layers, samples or phases share one.
- After a statement, a comment's `#` needs a space before it, and can't have a digit straight after
  it. So `floor#2` and `floor #2` are refused, and don't turn the rest of the line into a comment.
- Lines end with LF or CR LF. Any other line ending is refused, even in a comment.
- If there are several loops, one is spelled out, which may not be the shortest. A line that can't be
  read, or a wrong name, is reported before any loop.
- Samples in one layer have no order among themselves.
- A site or a phase with no samples is refused. A layer may be in several phases, or in none.
- Unsettled phases and disagreeing samples leave the exit code at 0.
- A sample with a low agreement is too old if most of its probability is before its kept dates, and
  otherwise too young.
- If a layer's largest groups of samples are the same size, as when its only two share no years, all
  of its samples are named.
- A sample that disagrees in several ways is listed once. A low agreement is given first, then being
  outside its layer's largest group, and only then sharing no years with most of the samples.
- A seed gives the same chain whatever `--chains` is, on any number of cores. Reordering the file's
  layers, samples or curves may change it.
