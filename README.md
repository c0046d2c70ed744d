# strata

Narrows an excavation's broad radiocarbon dates by which layer lies over which. It runs many
Metropolis chains, 32 at a time in SIMD lanes on each core, and reports 95% ranges for the building
phases, the gaps between them, and the samples that disagree with their layer.

    stet build -o tmp/strata
    tmp/strata date examples/town.txt

```text
95% ranges from 128 chains (seeds 1000000 to 1000127, --discard 500 --keep 1000 --sweeps 40)

Phase             Start          End
Kot Diji village  2934-2771 BCE  2781-2598 BCE
Walled town       2649-2503 BCE  2387-2186 BCE
Late occupation   2170-1967 BCE  2004-1821 BCE

Between           And              Gap
Kot Diji village  Walled town      8-222 years
Walled town       Late occupation  65-358 years

Sample  Layer          Alone          In order       Agreement
K1      first-hearths  2905-2652 BCE  2913-2713 BCE  107%
...
T6      floor-2        2717-2403 BCE  2469-2315 BCE  27%
...

Samples that disagree with their layer:
  T6 is too old for floor-2
```

To replay one chain alone, give its seed, and the same `--discard`, `--keep` and `--sweeps` if you
changed them. It prints a line for each kept set of dates, with tabs between years and -2500 for 2500 BCE.
After the samples come each bounded phase's start and end.

    tmp/strata replay examples/town.txt 1000042

`--help` lists the options, and `-` reads standard input. The exit code is 1 if the file is refused,
and 2 for a wrong option, or if reading or writing fails. An unsettled phase or a sample that disagrees
leaves it at 0, and that sample still counts until you leave it out.

## The file

```text
layer pit
layer silt over pit
layer drain over pit
layer floor over silt drain   # a layer may lie over several, and needn't have samples

sample P1 in pit: 2570 BCE +- 35 weight 0.6, 2490 BCE +- 25 weight 0.4
sample F1 in floor: 2450 BCE ± 40

phase First camp: pit
phase Brick house: drain floor
```

Lines may come in any order. A curve is a center in *calendar* years, one standard deviation, and
a weight, which is its area relative to the sample's other curves (1 by default). A gap is reported
between each phase and the next one listed. Circular orderings are refused, as in
`the orderings are circular: pit over floor over silt over pit`.

A line that starts with `#` is a comment. After a statement, the line's first `#` needs white space
before it, and white space or the line's end after it. So `silt#2`, `silt #A` and `## note` are refused
there. But `silt # A` starts a comment, and any ordering after it on that line is left out.

## When to bound a phase

An ordinary phase runs from its earliest sample to its latest, so the more dates it has, the longer it
looks, and the shorter its gaps. A bounded one has a start and an end of its own:

```text
bounded phase Walled town: platform floor-1 street
```

Bound a phase if you want to know when it began or ended, how long it lasted, or whether a gap followed,
and above all if it has many loosely dated samples. It needs at least 5 samples, and can't share a layer
with another bounded phase. With only a few, expect its ranges to be wide.

Bounding assumes that the samples are spread over one unbroken period, and draws their dates together.
So leave a phase ordinary if it's just a grouping, such as all of one trench, or if its samples come
from separate episodes. An ordinary phase may share a bounded one's layers.

The start is beneath all of the phase's layers, and over any layer that's beneath every one of them.
The end is the same the other way up. If every layer of one bounded phase is over every layer of
another, it starts no earlier than that one ends. NOTES.md has the weights that draw the dates together.

A short phase with many samples in a tall stack can still look too long, and may need more `--sweeps`.
On made-up phases of 50 to 100 years with 40 samples of `+- 60`, the Lasted range held the true length
at least 96 times in 100, whether they had 1, 10, 20 or 40 layers. With 200 samples in 20 or 40 layers
it held 33 times in 40, and every miss was too long. With 40 layers of two or more samples each, most
runs were UNSETTLED with the default options. `--sweeps 400` settled those with two.

## Reading the report

- **A phase** runs from its earliest sample to its latest, unless it's bounded. Then its Start, its End
  and its gaps come from its own two years, and a second table says how long it *Lasted*.
- **A gap** is the years between two phases, whichever came first, or else their overlap. It's
  *either way round* if each phase ends in an earlier year than the other starts in more than 2.5% of
  the kept sets, as in `up to 316 years either way round`. Then their order is unknown, and there may
  have been no gap at all.
- **UNSETTLED** marks a line that the chains disagree about, in its mean or in its spread (split
  R-hat over 1.05). Try more `--sweeps`. A sample that's a thousand years or so out of order also
  causes it, and has to be left out. Until then, the layers next to it may be off too, even if they
  have no mark. More sweeps may not settle a bounded phase that could be either very short or long, as
  when all of its samples have the same two humps, or its layers alternate with another's.
- **A sample disagrees** with its layer if the orderings push it to years that its curves find
  unlikely (an agreement index under 60%), or if its layer's "In order" ranges fall into groups that
  share no years, and it isn't in the largest. It also disagrees if more than half of all the layer's
  samples have one year in common, and each of those shares no year with it. Ranges include both ends.
  A few sound samples in a hundred fall under 60% by chance, and more in a phase that's short beside
  their errors. A bad one drags its neighbors with it, so the worst is listed first: put a `#` before
  its line, and run again.
- **No rule finds every stray.** A vague date can still hide one where no such majority exists, and a
  bottom layer's only sample is never too old, since nothing lies beneath it. If the report calls one
  too old, the chains haven't covered its curves yet, so try more `--sweeps`. In a bounded phase it
  can be too old, since the phase's other samples draw it toward them.

## A table for a spreadsheet

With `--table`, `date` prints the report's ranges as one table, with tabs between its columns.

    tmp/strata date examples/town.txt --table > town.tsv

```text
what      name              with           from   to
start     Kot Diji village                 -2934  -2771
end       Kot Diji village                 -2781  -2598
...
gap       Kot Diji village  Walled town    8      222
...
alone     K1                first-hearths  -2905  -2652
in order  K1                first-hearths  -2913  -2713
...
```

- Each phase has a `start` and an `end`, and `lasted` if it's bounded. Then each `gap` has its two
  phases as they're listed, and each sample has `alone` and `in order`, with its layer.
- `from` is the lesser. Years are as in a replay: -2500 is 2500 BCE, and there's no year 0.
- An overlap is negative, so `up to 40 years, or an overlap of up to 12` runs from -12 to 40. A
  `gap either way round` runs from 0, unless it may be an overlap.
- Names are never quoted. If one starts with `"` or `=`, or looks like a number or a date, import its
  column as text, with no quote character.

**The table has no marks, so read standard error before you publish it.** That names each phase, gap and
sample that's UNSETTLED, and each sample that disagrees with its layer. It's empty if there are none.
If they can't all be written, no table is printed, and the exit code is 2.

## Speed

On four cores with AVX-512, the example takes 0.07 s. A large town of 965 layers and 1,757 samples
(`awk -f test/random.awk -f test/town.awk`) takes 3.6 s and 15 MB, which is about 1 ns a move. With only AVX2 it takes
about 11 s.

The chains run in *narrow* lanes, where a date has 16 bits. Nearly every move is decided from an
estimate of the likelihood whose error is bounded, and one that's too close to call is worked out in
full, so each chain is exactly the one that `replay` prints. A site whose curves span more than about
32,000 years, or that has a sample whose own curves span 16,000, runs in *wide* lanes, which are up
to four times slower.

A site with a bounded phase always runs in wide lanes. Each sweep then also tries to stretch or shift
one bounded phase as a whole, which frees a chain that has it squeezed into a few years. On four newer
cores, where the large town takes 1.1 s, it takes 7.4 s with all six phases bounded, or 10 s with only
AVX2. A mound of 400 samples (test/mounds.sh) takes about 1.5 s there, and settles.

## What's proved, and what's tested

The proofs are about runs that don't crash. They start from the file's lines once those have been read.
Reading the options, telling lines from comments, and reading and checking their words and numbers, are
only tested.

Proved:
- **Order.** In every set of dates that a chain keeps, for `replay` or for `date`, the dates are whole
  years, and no sample is older than one in a layer beneath it, however many layers lie between. That
  holds in both kinds of lanes, and doesn't depend on any estimate.
- **Starts and ends.** In those same sets, a bounded phase's start and end are whole years, enclose its
  samples, and obey all of the orderings under "When to bound a phase". That adding them never makes a
  loop is checked on every run.
- **The file.** The layers that the chains run on have all of the file's orderings, those of the starts
  and ends, and no others. Each layer has just its own samples, and each phase has just its own layers,
  and is bounded just if its line says so.
- **Loops.** A file whose lines and names pass their checks is refused as circular if it has a loop,
  and no other file is. Each layer in the refusal is said to lie over the next, and the last over the
  first, and none comes twice. Joining them into the message is only tested.
- **Replays.** For one seed, `date` and `replay` keep the very same sets, each once and in order, with
  the starts and ends. In narrow lanes, which most sites without a bounded phase use, that's proved only
  *if the three facts about rounding below are true*. It shows that the two agree, and not that they
  weigh the years rightly.
- **Unsettled phases.** A phase is unsettled just when R-hat isn't within 1.05 for the mean or the
  spread of its start, its end, one of its samples, or its length if it's bounded. The printed report
  then warns of it by name. In the report, each row for a phase, a gap or a sample ends in UNSETTLED
  just when that's unsettled. (`--table` has no marks.) Working out R-hat, and that lining up the
  columns keeps the mark on its line, are only tested.
- **Gaps.** If a sample of one phase lies beneath a sample of the other, the upper phase is never
  counted as coming first, so the counts can't make their gap either way round. Gathering the counts
  from the cores, carrying that answer into the report or the table, and which other gaps are either
  way round, are only tested.
- **Samples that disagree.** A sample whose agreement is under 60% is named in the report. Working out
  the agreement, whether it's too old or too young, which is worst, and finding the samples that share
  no years with the rest of their layer, or with most of it, are only tested.
- **The table's warnings.** With `--table`, a warning that names each unsettled phase, and each sample
  that the report would say disagrees, is sent to standard error, even if the table can't be written.
  Unless the system says that all of the warnings were written, none of the table is printed, and the
  exit code is 2. With nothing to warn of, the table doesn't depend on standard error. Naming the
  unsettled gaps and samples there is only tested.
- **Fair steps.** Each step that's proposed for one date, start or end has a step back that's just as
  likely, if the random numbers are even. That steps are then accepted as often as they should be, and
  that stretching a whole phase is fair, are only tested.

The narrow lanes' replays rest on three facts about rounding, which are only tested:
1. The logarithm of a sample's likelihood is a finite number in every year.
2. Unless a move is very close to call, rounding doesn't change whether it's accepted. From this it's
   proved that the usual estimate (src/sketch.stet) is right whenever it's sure of a move.
3. The estimate for steep or sharp curves (src/mixture.stet) stays finite, and is right whenever it's
   sure of a move.

The last two are tried on sample moves that are close to call. Their margins come from the errors of
three polynomials, which test/polynomials.stet checks at every possible input.

Also only tested:
- Which seeds `date` runs, tallying the kept sets into ranges, and printing each year under the right
  name. The reported ranges and gaps are compared with those of the replays.
- The chains visit each year as often as they should. On a small site, the dates, phases and gaps are
  compared with weighing every possible set of dates. So are a bounded phase's start, end and length.
- A bounded phase's weights: which layers count toward K, how tall their stacks are, and which samples
  go by H. They're compared with a slow reading of the rule, on made-up sites.
- That a bounded phase's range holds its true length, on made-up stacks of up to 40 layers.
- That the order of the phases' lines changes no figure, mark or replayed year, on made-up sites.
- Refusing a bounded phase that's too small or shares a layer.
- That bounded phases settle, on five made-up mounds and the large town.
- The rest of the report's text.
- That the table has the report's figures, in the right rows. It's compared with the report's own words,
  on made-up sites.
- That no input causes a crash. Indexes and sums that aren't proved safe are checked at run time, and
  so is that a chain's first dates fit the narrow lanes.
