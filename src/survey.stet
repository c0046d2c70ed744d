// Runs all of a site's chains, on every core, and tallies the dates that they keep.
import parallel
import ./batch { lanes }
import ./calendar { first_year, last_year }
import ./chain { Schedule }
import ./frame { Frame, end_of, end_part, start_of, start_part }
import ./narrow { Course, Kept }
import ./phases { Phase }
import ./site { Site }
import ./strata { Strata }
import ./tally { Group, Sums, Tally, Value }

part proofs/survey

const max_chains = 1_000_000
pub type ChainCount = Int where 2 <= it <= max_chains

pub data Plan { seed: u32, chains: ChainCount, schedule: Schedule }

// Runs with different seeds share no chains.
pub fn Plan.seed_of(self, chain_number: Size) -> u64 { u64(Int(@seed) * max_chains + chain_number) }

fn merge_each(edit tallies: [Tally], others: [Tally]) {
  for at, edit tally in tallies { tally.merge(others[at]) }
}

// Of all the kept sets, how many have one of two phases ending in an earlier year than the other
// starts. A gap's length doesn't say which came first.
pub data Precedence { sets: Int = 0, a_first: Int = 0, b_first: Int = 0 }

fn Precedence.merge(edit self, other: Precedence) {
  @sets += other.sets
  @a_first += other.a_first
  @b_first += other.b_first
}

// Whether each phase came first in more than 2.5% of the sets.
pub fn Precedence.is_either_way_round(self) -> Bool { 40 * min(@a_first, @b_first) > @sets }

// `starts`, `ends` and `lengths` go by phase, and a length is left empty unless its phase is
// bounded. `gaps[i]` and `precedences[i]` are between phases i and i + 1.
pub data Survey {
  samples: List<Tally>,
  // The position in `samples` of each layer's first sample, and then their count.
  firsts: List<Size>,
  starts: List<Tally>,
  ends: List<Tally>,
  lengths: List<Tally>,
  gaps: List<Tally>,
  precedences: List<Precedence>,
}

fn Survey.new(site: Site) -> Survey {
  claim result.fits(site)

  gap_count = max(site.phases.size - 1, 0)
  Survey {
    samples: List.filled(site.strata.sample_count(), Tally()),
    firsts: site.strata.first_samples(),
    starts: site.phases.map(_ => Tally()),
    ends: site.phases.map(_ => Tally()),
    lengths: site.phases.map(_ => Tally()),
    gaps: List.filled(gap_count, Tally()),
    precedences: List.filled(gap_count, Precedence {}),
  }
}

// A phase's start and end in each chain.
data Span { start: batch.Row, end: batch.Row }

// An ordinary phase runs from its earliest date to its latest.
inline fn span_of(frame: Frame, phase: Phase, kept: Kept) -> Span {
  claim result.covers(frame, phase, kept)

  var start: batch.Row = [last_year; lanes], end: batch.Row = [first_year; lanes]
  for at in phase.layers {
    place = frame.places[at]
    for sample in frame.firsts[place]..frame.firsts[place + 1] {
      row = kept.row(sample)
      (start, end) = (batch.earlier_of(start, row), batch.later_of(end, row))
    }
  }

  Span { start, end }
}

// That of the bounded phase that has this number among them.
inline fn own_span(site: Site, number: Size, kept: Kept) -> Span {
  // It encloses all of the phase's samples.
  claim every phase in site.phases {
    if kept.obeys(site.frame.strata) and phase.kind == :bounded(number) {
      result.covers(site.frame, phase, kept)
    }
  }

  frame = site.frame
  (start, end) =
    (frame.places[start_of(site.strata, number)], frame.places[end_of(site.strata, number)])
  span = Span { start: kept.row(frame.firsts[start]), end: kept.row(frame.firsts[end]) }
  prove every phase in site.phases {
    if kept.obeys(frame.strata) and phase.kind == :bounded(number) {
      span.covers(frame, phase, kept)
    }
  } by {
    boundaries_enclose(site.strata, frame, phase, number, kept, span)
  }

  span
}

// It doesn't matter which phase came first. If they overlap, this is minus the overlap's length.
inline fn gap_between(a: Span, b: Span, lane: Size) -> Value {
  max(a.start[lane], b.start[lane]) - min(a.end[lane], b.end[lane])
}

// Adds a set from each of the first `chains` lanes.
inline fn Precedence.add(edit self, a: Span, b: Span, chains: Size) {
  @sets += chains
  @a_first += count_earlier(a.end, b.start, chains)
  @b_first += count_earlier(b.end, a.start, chains)
}

inline fn count_earlier(years: batch.Row, others: batch.Row, chains: Size) -> Int {
  claim if batch.is_no_later(others, years) { result == 0 }

  var count = 0
  for k in 0..lanes { count += Int(k < chains and years[k] < others[k]) }
  count
}

fn Survey.tally_count(self, site: Site) -> Size {
  @samples.size + @starts.size + @ends.size + site.frame.strata.bounded.size + @gaps.size
}

// The sweeps since the last set have pushed the histograms out of the cache, so each is fetched
// this many samples ahead.
const lookahead = 4

// `sums` has an item for each tally, in the order that they're added to.
simd fn Survey.add(edit self, edit sums: [Sums], site: Site, group: Group, kept: Kept) {
  spec was_fitting = (old self).fits(site) and kept.obeys(site.frame.strata)
  claim if was_fitting { @fits(site) }

  for sample in 0..@samples.size {
    if @samples.get(sample + lookahead) is some(ahead) { ahead.histogram.prefetch() }
    row = kept.row(site.frame.numbers[sample])
    @samples[sample].add(edit sums[sample], group, lane => row[lane])
  }

  var previous: Span? = none, next = @samples.size
  for at, phase in site.phases {
    invariant if was_fitting {
      @fits(site)
        and if previous is some(before) {
          at > 0 and before.covers(site.frame, site.phases[at - 1], kept)
        } else {
          true
        }
    }

    span = match phase.kind {
      :ordinary => span_of(site.frame, phase, kept)
      :bounded(number) => own_span(site, number, kept)
    }

    prove if was_fitting { span.covers(site.frame, phase, kept) }
    @starts[at].add(edit sums[next], group, lane => span.start[lane])
    @ends[at].add(edit sums[next + 1], group, lane => span.end[lane])
    next += 2
    if phase.is_bounded() {
      @lengths[at].add(edit sums[next], group, lane => span.end[lane] - span.start[lane])
      next += 1
    }

    if previous is some(before) {
      @gaps[at - 1].add(edit sums[next], group, lane => gap_between(before, span, lane))
      proof if was_fitting {
        starts_by_the_others_end(site, kept, site.phases[at - 1], phase, before, span)
        starts_by_the_others_end(site, kept, phase, site.phases[at - 1], span, before)
      }

      @precedences[at - 1].add(before, span, group.chains)
      next += 1
    }

    previous = span
  }
}

fn Survey.add_batch(edit self, site: Site, course: Course?, plan: Plan, first_chain: Size) {
  proved require if course is some(known) { known.follows(site.frame.strata) }

  // No gap becomes either way round if a sample of one phase lies beneath a sample of the other.
  claim if (old self).fits(site) { @fits(site) }

  group = Group {
    first_seed: plan.seed_of(first_chain),
    chains: min(plan.chains - first_chain, lanes),
    half_length: plan.schedule.keep / 2,
  }

  var sums = List.filled(@tally_count(site), Sums())
  narrow.run(site.frame.strata, course, plan.schedule, group.first_seed, kept => {
    invariant if (old self).fits(site) { @fits(site) }

    @add(edit sums, site, group, kept)
  })
}

fn Survey.merge(edit self, other: Survey) {
  claim every site: Site {
    if (old self).fits(site) and other.fits(site) { @fits(site) }
  }

  merge_each(edit @samples, other.samples)
  merge_each(edit @starts, other.starts)
  merge_each(edit @ends, other.ends)
  merge_each(edit @lengths, other.lengths)
  merge_each(edit @gaps, other.gaps)
  for at, edit precedence in @precedences { precedence.merge(other.precedences[at]) }
}

// The batches are shared among this many jobs, each of which has a Survey in memory.
const max_jobs = 16

pub fn run(site: Site, plan: Plan) -> Survey {
  course = Course.of(site.frame.strata)
  parallel.fold(
    plan.chains.ceil_div(lanes),
    max_jobs,
    Survey(site),
    (edit survey, number) => survey.add_batch(site, course, plan, number * lanes),
    (edit survey, take other) => survey.merge(other),
  )
}
