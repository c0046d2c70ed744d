// Runs all of a site's chains, on every core, and tallies the dates that they keep.
import parallel
import ./batch { Rows, lanes }
import ./calendar { first_year, last_year }
import ./chain { Schedule }
import ./convergence { Convergence, Half }
import ./histogram { Histogram }
import ./narrow { Course }
import ./site { Phase, Site }

const max_chains = 1_000_000
pub type ChainCount = Int where 2 <= it <= max_chains

pub data Plan { seed: u32, chains: ChainCount, schedule: Schedule }

// Runs with different seeds share no chains.
pub fn Plan.seed_of(self, chain_number: Size) -> u64 { u64(Int(@seed) * max_chains + chain_number) }

// The chains in one batch. In the last batch they may not fill the lanes.
data Group { first_seed: u64, chains: Size, half_length: Int } where 1 <= chains <= lanes

// All that's remembered about one number, such as the start of a phase.
pub type Tally {
  pub readonly histogram: Histogram,
  pub readonly convergence: Convergence,
  unfinished: List<Half>,
}

fn Tally.new() -> Tally {
  Tally { histogram: Histogram(), convergence: Convergence(), unfinished: [] }
}

// Adds the next value from each of the group's chains.
fn Tally.add(edit self, group: Group, value_in_lane: fn(Size) -> Int) {
  if @unfinished.is_empty() {
    @unfinished = List.filled_by(group.chains, lane => Half { seed: group.first_seed + u64(lane) })
  }

  for lane, edit half in @unfinished {
    value = value_in_lane(lane)
    @histogram.add(value)
    half.add(value)
  }

  if @unfinished[0].count == group.half_length {
    for half in @unfinished { @convergence.add(half) }
    @unfinished.clear()
  }
}

fn merge_each(edit tallies: [Tally], others: [Tally]) {
  for at, edit tally in tallies {
    tally.histogram.merge(others[at].histogram)
    tally.convergence.merge(others[at].convergence)
  }
}

// `samples` goes by layer, `starts` and `ends` by phase, and `gaps[i]` is between phases i and
// i + 1.
pub data Survey {
  samples: List<List<Tally>>,
  starts: List<Tally>,
  ends: List<Tally>,
  gaps: List<Tally>,
}

fn Survey.new(site: Site) -> Survey {
  Survey {
    samples: site.strata.layers.map(layer => layer.samples.map(_ => Tally())),
    starts: site.phases.map(_ => Tally()),
    ends: site.phases.map(_ => Tally()),
    gaps: List.filled(max(site.phases.size - 1, 0), Tally()),
  }
}

// A phase's earliest and latest date in each chain.
data Span { start: batch.Row, end: batch.Row }

simd fn span_of(phase: Phase, rows: Rows) -> Span {
  var start: batch.Row = [last_year; lanes], end: batch.Row = [first_year; lanes]
  for at in phase.layers {
    for row in rows[at] {
      (start, end) = (batch.earlier_of(start, row), batch.later_of(end, row))
    }
  }

  Span { start, end }
}

// It doesn't matter which phase came first. If they overlap, this is minus the overlap's length.
fn gap_between(a: Span, b: Span, lane: Size) -> Int {
  max(a.start[lane], b.start[lane]) - min(a.end[lane], b.end[lane])
}

fn Survey.add(edit self, phases: [Phase], group: Group, rows: Rows) {
  for at, edit tallies in @samples {
    for i, row in rows[at] { tallies[i].add(group, lane => row[lane]) }
  }

  spans = phases.map(phase => span_of(phase, rows))
  for at, span in spans {
    @starts[at].add(group, lane => span.start[lane])
    @ends[at].add(group, lane => span.end[lane])
  }

  for at, edit gap in @gaps {
    gap.add(group, lane => gap_between(spans[at], spans[at + 1], lane))
  }
}

fn Survey.add_batch(edit self, site: Site, course: Course?, plan: Plan, first_chain: Size) {
  group = Group {
    first_seed: plan.seed_of(first_chain),
    chains: min(plan.chains - first_chain, lanes),
    half_length: plan.schedule.keep / 2,
  }

  narrow.run(
    site.strata,
    course,
    plan.schedule,
    group.first_seed,
    rows => @add(site.phases, group, rows),
  )
}

fn Survey.merge(edit self, other: Survey) {
  for at, edit tallies in @samples { merge_each(edit tallies, other.samples[at]) }
  merge_each(edit @starts, other.starts)
  merge_each(edit @ends, other.ends)
  merge_each(edit @gaps, other.gaps)
}

// The batches are shared among this many jobs, each of which has a Survey in memory.
const max_jobs = 16

pub fn run(site: Site, plan: Plan) -> Survey {
  course = Course.of(site.strata)
  parallel.fold(
    plan.chains.ceil_div(lanes),
    max_jobs,
    Survey(site),
    (edit survey, number) => survey.add_batch(site, course, plan, number * lanes),
    (edit survey, take other) => survey.merge(other),
  )
}
