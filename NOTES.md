# Notes

## Open questions about the spec
- May two layers, one over the other, date to the same year? We say yes: dates are whole years, and
  a floor can be relaid within one.
- What is believed before the samples are seen? The spec names only the curves and the orderings, so
  every set of dates that obeys the orderings starts out equally likely. There are no phase
  boundaries of the kind that OxCal has, so a phase with many samples tends to look longer than it was.
- What are a phase's dates? We take the dates of its earliest and its latest sample.
- Should a sample that disagrees with its layer still count? We say yes: it's reported, and leaving
  it out is the diggers' decision.

## Rules that must always hold
1. Every kept set of dates consists of whole years.
2. In every kept set, no sample is older than one in a layer beneath it, however many layers lie
   between them, and even if those have no samples.
3. Circular orderings are refused, with the loop spelled out. No others are refused as circular.
4. Any chain can be replayed alone from its seed, and gives the very same sets of dates.
5. A phase whose chains disagree is marked unsettled.
6. The ranges are those that the curves and the orderings imply: the chains favor no years of their own.
7. A sample that disagrees with its layer is named.
