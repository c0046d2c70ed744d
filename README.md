# strata

Radiocarbon gives each of an excavation's samples only a broad range of years. But the diggers also know
which layer lies over which, and a sample can't be older than one beneath it. `strata` is a command that
puts the two together. It tells you when each building phase began and ended, how long the gaps between
the phases were, and which samples disagree with their layer.

## A first site

This is the whole of examples/house.txt. It has a pit, a floor over the pit and a roof over the floor,
with four samples and two phases.

```text
layer pit
layer floor over pit
layer roof over floor

sample seed in pit: 2570 BCE +- 35 weight 0.6, 2490 BCE +- 25 weight 0.4
sample bone in floor: 2480 BCE +- 60
sample grain in floor: 2450 BCE +- 40
sample beam in roof: 2540 BCE +- 50

phase Camp: pit
phase House: floor roof
```

From the top of this project, build the program and date the site:

```sh
stet build -o tmp/strata
tmp/strata date examples/house.txt
```

The second command prints this report:

```text
95% ranges from 128 chains (seeds 1000000 to 1000127, --discard 500 --keep 1000 --sweeps 40)

Phase  Start          End
Camp   2639-2486 BCE  2639-2486 BCE
House  2575-2446 BCE  2511-2386 BCE

Between  And    Gap
Camp     House  2-147 years

Sample  Layer  Alone          In order       Agreement
seed    pit    2631-2452 BCE  2639-2486 BCE  99%
bone    floor  2598-2362 BCE  2574-2429 BCE  115%
grain   floor  2528-2372 BCE  2543-2424 BCE  90%
beam    roof   2638-2442 BCE  2511-2386 BCE  38%

Samples that disagree with their layer:
  beam is too old for roof
```

Each range is the middle 95% of the years that the evidence supports. *Alone* is what a sample's own date
says, and *In order* is what it says once the layers are taken into account. The beam's date is earlier
than those of the floor beneath it, so it's named. It may be reused timber.

## How to date your own site

1. Calibrate your dates, since the program takes only calendar years.
2. Write a file of your layers, samples and phases. There's a larger one to copy in examples/town.txt.
3. Run `tmp/strata date` on it. If a line is marked UNSETTLED, run it again with more `--sweeps`.
4. Look into any sample that's said to disagree. It still counts until you put a `#` before its line.

`--help` lists the options, and a file name of `-` reads standard input. The exit code is 1 if the file
is refused, and 2 if an option is wrong or if reading or writing fails. Otherwise it's 0, even if a line
is UNSETTLED or a sample disagrees.

## The file

Each line declares a layer, a sample or a phase, and the lines may come in any order.

- **A layer** names the layers that it was laid over, as in `layer floor over silt drain`. It needn't have
  any samples. Circular orderings are refused with the loop spelled out, as in
  `the orderings are circular: pit over floor over silt over pit`.
- **A sample** has a layer, and one or more bell curves with commas between them. A curve has a center in
  *calendar* years, one standard deviation after `+-` or `±`, and perhaps a weight. The weight is its area
  relative to the sample's other curves, and is 1 if you leave it out.
- **A phase** lists its layers. A gap is reported between each phase and the next one listed.

A line that starts with `#` is a comment. Elsewhere, the line's first `#` needs white space before it,
and white space or the line's end after it. So `silt#2`, `silt #A` and `## note` are refused there. But
`silt # A` starts a comment, and any ordering after it on that line is left out.

## Reading the report

The program tries a great many sets of dates that obey the orderings, in separate random runs that are
called *chains*. Its ranges come from the sets that the chains keep.

- **A phase** runs from its earliest sample to its latest, unless it's bounded, as the next section
  explains. Then its Start, its End and its gaps come from its own two years, and a second table says
  how long it *Lasted*.
- **A gap** is the years between two phases, or else their overlap. It's *either way round* if each phase
  ends in an earlier year than the other starts in more than 2.5% of the kept sets, as in
  `up to 316 years either way round`. Then their order is unknown, and there may have been no gap at all.
- **UNSETTLED** marks a line that the chains disagree about, so don't rely on it. Try more `--sweeps`
  than the usual 40. A sample that's a thousand years or so out of order also causes it, and has to be
  left out.
- **A sample disagrees** with its layer in any of three cases. The worst is listed first, since a bad
  sample drags its neighbors with it. Ranges include both of their ends.
  1. The orderings push it to years that its curves find unlikely, so its *Agreement* is under 60%.
  2. Its layer's "In order" ranges fall into groups that share no years, and it isn't in the largest.
  3. More than half of its layer's samples have one year in common, and none of those shares a year
     with it.

### What the report can't tell you

- **Sound samples are named too,** by chance. On made-up bounded phases, about 9 in 100 were named at a
  site of 100 samples, and 16 to 19 in 100 at a site of 400, or in a phase that's short beside its
  samples' errors.
- **The worst listed isn't always the bad one.** With `2650 BCE +- 15` over two samples of
  `2400 BCE +- 80`, only those two are named.
- **No rule finds every stray.** A vague date can hide one if most of the layer has no year in common.
- **Nothing lies over a top layer's only sample,** so no ordering can show that it's too young. Likewise,
  none can show that a bottom layer's only sample is too old. If the report calls that one too old, the
  chains haven't covered its curves yet, so try more `--sweeps`. In a bounded phase it can be too old,
  since the phase's other samples draw it toward them.
- **A gap doesn't say which phase came first.** An ordinary phase of one sample, inside another phase,
  has a gap of `0-0 years`.
- **A line with no mark can be off** while a sample in a layer next to it is far out of order.
- **More sweeps may not settle a bounded phase** that could be either very short or long, as when all of
  its samples have the same two humps, or its layers alternate with another's.

## When to bound a phase

An ordinary phase runs from its earliest sample to its latest, so the more dates it has, the longer it
looks, and the shorter its gaps. A bounded one has a start and an end of its own:

```text
bounded phase Walled town: platform floor-1 street
```

Bound a phase if you want to know when it began or ended, how long it lasted, or whether a gap followed,
and above all if it has many loosely dated samples. It needs at least 5 samples, and can't share a layer
with another bounded phase. With only a few, expect its ranges to be wide.

Bounding assumes that the samples are spread over one unbroken period, and draws their dates together.
So leave a phase ordinary if it's just a grouping, such as all of one trench, or if its samples come
from separate episodes. An ordinary phase may share a bounded one's layers.

The start is beneath all of the phase's layers, and over any layer that's beneath every one of them.
The end is the same the other way up. If every layer of one bounded phase is over every layer of
another, it starts no earlier than that one ends. NOTES.md has the weights that draw the dates together.

A short phase with many samples in a tall stack can still look too long, and may need more `--sweeps`.
On made-up phases of 50 to 100 years with 40 samples of `+- 60`, the Lasted range held the true length
at least 96 times in 100, whether they had 1, 10, 20 or 40 layers. With 200 samples in 20 or 40 layers
it held 33 times in 40, and every miss was too long. With 40 layers of two or more samples each, most
runs were UNSETTLED with the default options. `--sweeps 400` settled those with two.

## A table for a spreadsheet

With `--table`, `date` prints the report's ranges as one table, with tabs between its columns.

```sh
tmp/strata date examples/house.txt --table > tmp/house.tsv
```

The file has this table and nothing else. Every range gets a row, whether or not it's settled.

```text
what	name	with	from	to
start	Camp		-2639	-2486
end	Camp		-2639	-2486
start	House		-2575	-2446
end	House		-2511	-2386
gap	Camp	House	2	147
alone	seed	pit	-2631	-2452
in order	seed	pit	-2639	-2486
alone	bone	floor	-2598	-2362
in order	bone	floor	-2574	-2429
alone	grain	floor	-2528	-2372
in order	grain	floor	-2543	-2424
alone	beam	roof	-2638	-2442
in order	beam	roof	-2511	-2386
```

- Each phase has a `start` and an `end`, and `lasted` if it's bounded. Then each `gap` has its two
  phases as they're listed, and each sample has `alone` and `in order`, with its layer.
- `from` is the lesser. Here and in a replay, -2500 is 2500 BCE, and there's no year 0.
- An overlap is negative, so `up to 40 years, or an overlap of up to 12` runs from -12 to 40. A
  `gap either way round` runs from 0, unless it may be an overlap.
- Names are never quoted. If one starts with `"` or `=`, or looks like a number or a date, import its
  column as text, with no quote character.

**The table has no marks, so read standard error before you publish it.** That names each phase, gap and
sample that's UNSETTLED, and each sample that disagrees with its layer. It's empty if there are none.
If they can't all be written, no table is printed, and the exit code is 2.

## Replaying a chain

You can run any chain again by itself, to see the dates behind a report. Give it one of the seeds on the
report's first line, and the same `--discard`, `--keep` and `--sweeps` if you changed them.

```sh
tmp/strata replay examples/house.txt 1000042
```

It prints the samples' names, and then a line for each kept set of dates, with tabs between the years.
After the samples come each bounded phase's start and end.

## How long it takes

These times are all from one shared machine with four Xeon cores, with the default options, and they
varied by a quarter or more from run to run. The last column is for a build with `--no-avx512`.

| Site | With AVX-512 | With only AVX2 |
|-|-|-|
| The first site above | 0.03 s | 0.06 s |
| A mound of 400 samples in six bounded phases (test/mounds.sh) | 3 s | 4 s |
| A large town of 965 layers and 1,757 samples | 3 s | 11 s |
| The same town with all six phases bounded | 17 s | 26 s |

The large town takes 16 MB of memory, and `awk -f test/random.awk -f test/town.awk` prints its file.

## How it works

Each chain is a Metropolis chain. In a *sweep*, it nudges each date in turn, and accepts or rejects the
move by how likely the curves find it. A line is UNSETTLED if the chains' means or spreads differ too
much, which is when their split R-hat is over 1.05.

Each core runs 32 chains at a time in SIMD lanes. Most sites use *narrow* lanes, where a date has 16
bits. Nearly every move there is decided from an estimate of the likelihood whose error is bounded, and
one that's too close to call is worked out in full, so each chain is exactly the one that `replay` prints.

A site whose curves span more than about 32,000 years, or that has a sample whose own curves span 16,000,
uses *wide* lanes, which are about four times slower on the large town. So does a site with a bounded
phase. Each sweep then also tries to stretch or shift one bounded phase as a whole, which frees a chain
that has it squeezed into a few years.

In src/, syntax.stet reads the file, and site.stet builds the site from its lines. chain.stet defines a
chain, and narrow.stet and batch.stet run the narrow and the wide lanes. survey.stet tallies the kept
sets, findings.stet judges the tallies, and report.stet, sheet.stet and warnings.stet put that in words.
`stet prove --thorough` checks the proofs, and `stet test --thorough --scripts` runs the tests.

## What's proved, and what's only tested

A proof covers every input, and a test covers only those that it tries.

The proofs are about runs that don't crash. They start from the file's lines once those have been read.
Reading the options, telling lines from comments, and reading and checking their words and numbers, are
only tested.

These things are proved:
- **Order.** In every set of dates that a chain keeps, for `replay` or for `date`, the dates are whole
  years, and no sample is older than one in a layer beneath it, however many layers lie between. That
  holds in both kinds of lanes, and doesn't depend on any estimate.
- **Starts and ends.** In those same sets, a bounded phase's start and end are whole years, enclose its
  samples, and obey all of the orderings under "When to bound a phase". That adding them never makes a
  loop is checked on every run.
- **The file.** The layers that the chains run on have all of the file's orderings, those of the starts
  and ends, and no others. Each layer has just its own samples, and each phase has just its own layers,
  and is bounded just if its line says so.
- **Loops.** A file whose lines and names pass their checks is refused as circular if it has a loop,
  and no other file is. Each layer in the refusal is said to lie over the next, and the last over the
  first, and none comes twice. Joining them into the message is only tested.
- **Replays.** For one seed, `date` and `replay` keep the very same sets, each once and in order, with
  the starts and ends. In narrow lanes, which most sites without a bounded phase use, that's proved only
  *if the three facts about rounding below are true*. It shows that the two agree, and not that they
  weigh the years rightly.
- **Unsettled phases.** A phase is unsettled just when R-hat isn't within 1.05 for the mean or the
  spread of its start, its end, one of its samples, or its length if it's bounded. The printed report
  then warns of it by name. In the report, each row for a phase, a gap or a sample ends in UNSETTLED
  just when that's unsettled. (`--table` has no marks.) Working out R-hat, and that lining up the
  columns keeps the mark on its line, are only tested.
- **Gaps.** If a sample of one phase lies beneath a sample of the other, the upper phase is never
  counted as coming first, so the counts can't make their gap either way round. Gathering the counts
  from the cores, carrying that answer into the report or the table, and which other gaps are either
  way round, are only tested.
- **Samples that disagree.** A sample whose agreement is under 60% is named in the report. Working out
  the agreement, whether it's too old or too young, which is worst, and finding the samples that share
  no years with the rest of their layer, or with most of it, are only tested.
- **The table's warnings.** With `--table`, a warning that names each unsettled phase, and each sample
  that the report would say disagrees, is sent to standard error, even if the table can't be written.
  Unless the system says that all of the warnings were written, none of the table is printed, and the
  exit code is 2. With nothing to warn of, the table doesn't depend on standard error. Naming the
  unsettled gaps and samples there is only tested.
- **Fair steps.** Each step that's proposed for one date, start or end has a step back that's just as
  likely, if the random numbers are even. That steps are then accepted as often as they should be, and
  that stretching a whole phase is fair, are only tested.

The narrow lanes' replays rest on three facts about rounding, which are only tested:
1. The logarithm of a sample's likelihood is a finite number in every year.
2. Unless a move is very close to call, rounding doesn't change whether it's accepted. From this it's
   proved that the usual estimate (src/sketch.stet) is right whenever it's sure of a move.
3. The estimate for steep or sharp curves (src/mixture.stet) stays finite, and is right whenever it's
   sure of a move.

The last two are tried on sample moves that are close to call. Their margins come from the errors of
three polynomials, which test/polynomials.stet checks at every possible input.

Everything else is only tested:
- The seeds that `date` runs, its tallies and the name over each year are tested by comparing the
  reported ranges and gaps with those of the replays.
- The chains should visit each year as often as the curves say. On small sites, the dates, phases and
  gaps are compared with weighing every possible set of dates. So are a bounded phase's start, end and
  length.
- A bounded phase's weights are compared with a slow reading of their rule in NOTES.md, on made-up sites.
- A bounded phase's range is compared with its true length, on made-up stacks of up to 40 layers.
- Bounded phases are seen to settle on five made-up mounds and the large town.
- Made-up sites have their phases' lines shuffled, to see that no figure, mark or replayed year changes.
- Examples check that a bounded phase is refused if it's too small or shares a layer, and which refusal
  comes first. They also check the rest of the report's text.
- The table's rows and figures are compared with the report's own words, on made-up sites.
- Damaged files and very large sites are tried, to see that they cause no crash. Indexes and sums that
  aren't proved safe are checked at run time, and so is that a chain's first dates fit the narrow lanes.
