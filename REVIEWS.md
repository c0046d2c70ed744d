# Reviews

Nothing from the two reviews of 2027-01-08 is open. Both bugs are fixed, and so are `silt #A` and the
tall stack's weights. The owner settled their other points as built.

## 2027-01-08, at 6b4ac4e (after `--table`)

One small bug was found. No range was wrong in a run that had nothing marked UNSETTLED.

### The bug: a table's warnings can be lost, with exit code 0

site.txt has CE by mistake for BCE:

```text
layer a
layer b over a
sample A in a: 2450 CE +- 30
sample B in b: 2400 BCE +- 30
phase P: a b
```

    tmp/main date site.txt --table > site.tsv 2> /dev/full

That stands for saving the warnings on a full disk. A closed standard error (`2>&-`) does the same.

- **The right answer:** exit code 2, which README.md gives "if reading or writing fails". P is unsettled
  and both samples disagree, and standard error is the only place that says so (rules 5 and 7 in
  NOTES.md). README.md tells the user that it's empty if there's nothing to warn of.
- **What it did:** it wrote the whole table, with P starting from -1620 to 1662, lost every warning, and
  exited with 0. That looks just like a sound run. A full standard output does give 2.

### For the owner to decide

These follow the written rules, but each could mislead a digger. All were seen.

1. **A precise stray gets its sound neighbors named in its place.** Put two samples of `2400 BCE +- 80`
   beneath a reused beam of `2650 BCE +- 15`. Both are called too young (1%), and the beam isn't named
   (70%). Leaving out the worst first, as README.md advises, drops a sound date and keeps the beam.
2. **A saved table has no marks** (the open question in NOTES.md). In examples/town.txt, make T6
   `5560 BCE +- 30`. The village then starts from -4595 to -3017, in a row that looks like any other.
3. **Some strays aren't named.** One layer with `2500 BCE +- 20` twice, `3000 BCE +- 400` and
   `3500 BCE +- 20` gives "No sample disagrees with its layer". So does a top layer whose only sample
   is mistyped as `1930 CE +- 30`, over one of `2000 BCE +- 30`. README.md warns of that only for a
   bottom layer.
4. **A name like `silt #A` loses an ordering silently**, if that layer has no samples. After
   `layer silt #A over pit` and `layer floor over silt #A`, a floor that's 400 years older than the pit
   passes with no warning. `silt #2` is refused, in words that say a comment needs a space on each side.
5. **Unquoted names can merge a table's rows.** For a sample named `"A`, Python's `excel-tab` reader
   joins the `alone` and `in order` rows into one. A name like `=1+1` also goes out as it is.
6. **A phase with one sample, inside another phase, has a gap of `0-0 years`.** A fire of 2500 BCE in a
   town of 2800 to 2200 BCE reads as if one had directly followed the other.
7. **An unmarked line among unsettled ones can be off.** In stacks of 20 to 40 layers whose samples have
   several humps, 42 runs had such a line, and one range ended 22 years too early. Each of those
   runs had other lines marked, and named samples that disagree.

### What was tried

- **The table, against replays:** 4,274 random sites, with 1,338 bounded phases, 252 gaps either way
  round, years around 1 BCE, and the limits of years, deviations and weights. Every row but `alone` was
  worked out afresh from the replays, and matched. The table's years and warnings were the report's,
  and every kept set obeyed every ordering.
- **The ranges, against independent answers:** about 3,200 stacks and 927 settled bounded phases against
  exact sums, 48 more of up to 200 samples with humps meant to trap the chains, and 77 branching sites
  with bounded phases against a separate sampler. Apart from point 7, each agreed or was marked.
- **Input:** keywords as names, odd spaces and invisible characters, long names, a layer over itself,
  the same file twice, a link, a pipe, a folder, the table piped back in, and misplaced options.
- **Size:** 200,000 layers in a stack and in a loop, 1,000 curves in a sample, 100 bounded phases, and
  the largest `--keep` and seeds. With short chains, also 50,000 samples in a layer, 3,000 bounded
  phases and a million chains. None crashed. The slowest took 20 s, for a bounded phase of 20,000 layers.

## 2027-01-08, at 369ac18 (a second look)

The code is the same, so the bug above is still open. This review found one more small one.

### The bug: a gap between two bounded phases depends on which is listed first

```sh
{ echo 'layer a'; echo 'layer b'
  for i in 1 2 3 4 5; do
    echo "sample A$i in a: 2500 BCE +- 50"; echo "sample B$i in b: 2484 BCE +- 50"
  done; } > base
printf 'bounded phase Citadel: a\nbounded phase Town: b\n' | cat base - | tmp/main date -
printf 'bounded phase Town: b\nbounded phase Citadel: a\n' | cat base - | tmp/main date -
```

- **The right answer:** the same gap both times. Rule 8 in NOTES.md is "A gap reads the same whichever of
  its phases is listed first". NOTES.md says that reordering layers, samples or curves may change a
  seed's chain, but not that reordering phases may.
- **What it did:** the first gave `up to 34 years, or an overlap of up to 145`, and the second
  `up to 34 years either way round, or an overlap of up to 145`. Neither is UNSETTLED. The table has `gap`
  for one and `gap either way round` for the other, and seed 1000000 replays different dates.
- **How often:** on 150 sites like this, swapping the two lines changed 83 gaps, by up to 3 years. The
  words seldom change: two cases turned up in a separate search of 133. With just one of the two phases
  bounded, or neither, none of the 150 gaps changed.

### For the owner to decide

These follow the rules in NOTES.md, but each could mislead a digger. None was marked UNSETTLED.

1. **A tall stack stretches a short phase, even a bounded one.** Take 40 samples of `+- 60`, a year apart
   from 2500 to 2461 BCE, as one bounded phase. In one layer, it lasted `1-77 years`. In 40 layers, each
   over the last, it lasted `59-161 years`, with no warning. An exact sum agrees, so the weights do imply
   it. On 100 made-up phases of 50 to 100 years, each with 40 sound samples, the 95% range held the true
   length 98 times with 1 layer, 93 with 10, 82 with 20, and **44 with 40**. Every miss was too long. With
   40 layers and no bounding, the samples' "In order" ranges held only 369 of 800 true dates.
2. **Far more sound samples can be named than README.md's "few in a hundred".** Where a phase is short
   beside its samples' errors, 11% to 18% were called too old or too young in those bounded phases, and
   27% in the unbounded stack. For a bounded layer of 20 to 60 years with 40 sound samples of `+- 80`,
   leaving out the worst until none was named dropped 1 to 10 of them, and 5.6 on average over 20 sites.
3. **A gap doesn't say that its phases came in the other order.** List Early (`2500 BCE +- 30`) and then
   Late (`2900 BCE +- 30`), with no ordering. The row is `gap Early Late 317 483`, as if Late had followed.
4. **A file that's cut short within its last number is accepted.** Without its last two bytes,
   examples/town.txt gives L3 `+- 5` for `+- 55`, and the last phase ends `1939-1892 BCE` in place of
   `2004-1821 BCE`. The only sign in the file is that its last line has no line ending.

### What was tried

- **The parts of the report that the last review didn't work out afresh:** on 3,000 random sites with
  28,721 samples, each "Alone" range, agreement, phase's and sample's UNSETTLED mark, R-hat and pair of
  seeds in the advice, and all five ways to disagree, with their order. All matched a separate reckoning
  from the curves and the replays. The runs were short, with 2 to 33 chains and `--keep` from 4 to 4002.
- **Known answers:** about 800 made-up sites whose true dates were known, with up to 40 bounded phases or
  1,000 samples in a layer. They gave points 1 and 2. Only the stacks of 300 layers didn't settle.
- **Cores:** the same report on 1, 3 and 4 of them, with and without bounded phases.
- **Input:** the example cut short at every byte, names in Urdu, Hindi and Chinese, and weights such as
  `nan`, `inf`, `0,3` and `30%`, which are refused. Nothing crashed.
- **Shapes, with the default options:** 600 layers that each list all those beneath (11 s, against 0.6 s
  with only the next), 10,000 branching layers with 100 samples (11 s with a bounded phase), 1,000
  phases, 100 curves in each sample, and 1,000 samples of `+- 10000` (5 s and 853 MB).
