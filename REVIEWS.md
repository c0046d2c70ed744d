# Reviews

## 2027-01-08, at 6b4ac4e (after `--table`)

One small bug was found. No range was wrong in a run that had nothing marked UNSETTLED.

### The bug: a table's warnings can be lost, with exit code 0

site.txt has CE by mistake for BCE:

```text
layer a
layer b over a
sample A in a: 2450 CE +- 30
sample B in b: 2400 BCE +- 30
phase P: a b
```

    tmp/main date site.txt --table > site.tsv 2> /dev/full

That stands for saving the warnings on a full disk. A closed standard error (`2>&-`) does the same.

- **The right answer:** exit code 2, which README.md gives "if reading or writing fails". P is unsettled
  and both samples disagree, and standard error is the only place that says so (rules 5 and 7 in
  NOTES.md). README.md tells the user that it's empty if there's nothing to warn of.
- **What it did:** it wrote the whole table, with P starting from -1620 to 1662, lost every warning, and
  exited with 0. That looks just like a sound run. A full standard output does give 2.

### For the owner to decide

These follow the written rules, but each could mislead a digger. All were seen.

1. **A precise stray gets its sound neighbors named in its place.** Put two samples of `2400 BCE +- 80`
   beneath a reused beam of `2650 BCE +- 15`. Both are called too young (1%), and the beam isn't named
   (70%). Leaving out the worst first, as README.md advises, drops a sound date and keeps the beam.
2. **A saved table has no marks** (the open question in NOTES.md). In examples/town.txt, make T6
   `5560 BCE +- 30`. The village then starts from -4595 to -3017, in a row that looks like any other.
3. **Some strays aren't named.** One layer with `2500 BCE +- 20` twice, `3000 BCE +- 400` and
   `3500 BCE +- 20` gives "No sample disagrees with its layer". So does a top layer whose only sample
   is mistyped as `1930 CE +- 30`, over one of `2000 BCE +- 30`. README.md warns of that only for a
   bottom layer.
4. **A name like `silt #A` loses an ordering silently**, if that layer has no samples. After
   `layer silt #A over pit` and `layer floor over silt #A`, a floor that's 400 years older than the pit
   passes with no warning. `silt #2` is refused, in words that say a comment needs a space on each side.
5. **Unquoted names can merge a table's rows.** For a sample named `"A`, Python's `excel-tab` reader
   joins the `alone` and `in order` rows into one. A name like `=1+1` also goes out as it is.
6. **A phase with one sample, inside another phase, has a gap of `0-0 years`.** A fire of 2500 BCE in a
   town of 2800 to 2200 BCE reads as if one had directly followed the other.
7. **An unmarked line among unsettled ones can be off.** In stacks of 20 to 40 layers whose samples have
   several humps, 42 runs had such a line, and one range ended 22 years too early. Each of those
   runs had other lines marked, and named samples that disagree.

### What was tried

- **The table, against replays:** 4,274 random sites, with 1,338 bounded phases, 252 gaps either way
  round, years around 1 BCE, and the limits of years, deviations and weights. Every row but `alone` was
  worked out afresh from the replays, and matched. The table's years and warnings were the report's,
  and every kept set obeyed every ordering.
- **The ranges, against independent answers:** about 3,200 stacks and 927 settled bounded phases against
  exact sums, 48 more of up to 200 samples with humps meant to trap the chains, and 77 branching sites
  with bounded phases against a separate sampler. Apart from point 7, each agreed or was marked.
- **Input:** keywords as names, odd spaces and invisible characters, long names, a layer over itself,
  the same file twice, a link, a pipe, a folder, the table piped back in, and misplaced options.
- **Size:** 200,000 layers in a stack and in a loop, 1,000 curves in a sample, 100 bounded phases, and
  the largest `--keep` and seeds. With short chains, also 50,000 samples in a layer, 3,000 bounded
  phases and a million chains. None crashed. The slowest took 20 s, for a bounded phase of 20,000 layers.
