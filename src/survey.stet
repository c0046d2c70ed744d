// Runs all of a site's chains, on every core, and tallies the dates that they keep.
import parallel
import ./batch { lanes }
import ./calendar { first_year, last_year }
import ./chain { Schedule }
import ./frame { Frame, end_of, end_part, start_of, start_part }
import ./narrow { Course, Kept }
import ./phases { Phase }
import ./site { Site }
import ./strata { Strata }
import ./tally { Group, Sums, Tally, Value }

part proofs/survey

const max_chains = 1_000_000
pub type ChainCount = Int where 2 <= it <= max_chains

pub data Plan { seed: u32, chains: ChainCount, schedule: Schedule }

// Runs with different seeds share no chains.
pub fn Plan.seed_of(self, chain_number: Size) -> u64 { u64(Int(@seed) * max_chains + chain_number) }

// Of all the kept sets, how many have one of two phases ending in an earlier year than the other
// starts. A gap's length doesn't say which came first.
pub data Precedence { sets: Int = 0, a_first: Int = 0, b_first: Int = 0 }

fn Precedence.merge(edit self, other: Precedence) {
  @sets += other.sets
  @a_first += other.a_first
  @b_first += other.b_first
}

// Whether each phase came first in more than 2.5% of the sets.
pub fn Precedence.is_either_way_round(self) -> Bool { 40 * min(@a_first, @b_first) > @sets }

// Only a bounded phase has a length.
pub data PhaseTallies { start: Tally, end: Tally, length: Tally? = none }

fn PhaseTallies.new(phase: Phase) -> PhaseTallies {
  length: Tally? = if phase.is_bounded() { Tally() } else { none }
  PhaseTallies { start: Tally(), end: Tally(), length }
}

fn PhaseTallies.merge(edit self, other: PhaseTallies) {
  @start.merge(other.start)
  @end.merge(other.end)
  if edit @length is some(length) { length.merge(other.length else panic("it's the same phase")) }
}

pub data GapTallies { years: Tally, precedence: Precedence = Precedence {} }

fn GapTallies.merge(edit self, other: GapTallies) {
  @years.merge(other.years)
  @precedence.merge(other.precedence)
}

// The phases are as they're listed, and `gaps[i]` is between phases i and i + 1.
pub data Survey { samples: List<Tally>, phases: List<PhaseTallies>, gaps: List<GapTallies> }

fn Survey.new(site: Site) -> Survey {
  claim result.fits(site)

  Survey {
    samples: List.filled(site.strata.sample_count(), Tally()),
    phases: site.phases.map(phase => PhaseTallies(phase)),
    gaps: List.filled(max(site.phases.size - 1, 0), GapTallies { years: Tally() }),
  }
}

// Whether it has tallies for each of the site's phases, with a length for just the bounded ones.
pub fn Survey.has_phases_of(self, site: Site) -> Bool {
  @phases.size == site.phases.size
    and every at, phase in site.phases { (@phases[at].length is not none) == phase.is_bounded() }
}

// The sums that one batch has under way for a Survey's tallies, in the same shape.
data SurveySums { samples: List<Sums>, phases: List<PhaseSums>, gaps: List<Sums> }

// An ordinary phase leaves `length` unused.
data PhaseSums { start: Sums = Sums(), end: Sums = Sums(), length: Sums = Sums() }

fn SurveySums.new(survey: Survey) -> SurveySums {
  SurveySums {
    samples: List.filled(survey.samples.size, Sums()),
    phases: List.filled(survey.phases.size, PhaseSums {}),
    gaps: List.filled(survey.gaps.size, Sums()),
  }
}

// A phase's start and end in each chain.
data Span { start: batch.Row, end: batch.Row }

// An ordinary phase runs from its earliest date to its latest.
inline fn span_of(frame: Frame, phase: Phase, kept: Kept) -> Span {
  claim result.covers(frame, phase, kept)

  var start: batch.Row = [last_year; lanes], end: batch.Row = [first_year; lanes]
  for at in phase.layers {
    place = frame.places[at]
    for sample in frame.firsts[place]..frame.firsts[place + 1] {
      row = kept.row(sample)
      (start, end) = (batch.earlier_of(start, row), batch.later_of(end, row))
    }
  }

  Span { start, end }
}

// That of the bounded phase that has this number among them.
inline fn own_span(site: Site, number: Size, kept: Kept) -> Span {
  // It encloses all of the phase's samples.
  claim every phase in site.phases {
    if kept.obeys(site.frame.strata) and phase.kind == :bounded(number) {
      result.covers(site.frame, phase, kept)
    }
  }

  frame = site.frame
  (start, end) =
    (frame.places[start_of(site.strata, number)], frame.places[end_of(site.strata, number)])
  span = Span { start: kept.row(frame.firsts[start]), end: kept.row(frame.firsts[end]) }
  prove every phase in site.phases {
    if kept.obeys(frame.strata) and phase.kind == :bounded(number) {
      span.covers(frame, phase, kept)
    }
  } by {
    boundaries_enclose(site.strata, frame, phase, number, kept, span)
  }

  span
}

// It doesn't matter which phase came first. If they overlap, this is minus the overlap's length.
inline fn gap_between(a: Span, b: Span, lane: Size) -> Value {
  max(a.start[lane], b.start[lane]) - min(a.end[lane], b.end[lane])
}

// Adds a set from each of the first `chains` lanes.
inline fn Precedence.add(edit self, a: Span, b: Span, chains: Size) {
  @sets += chains
  @a_first += count_earlier(a.end, b.start, chains)
  @b_first += count_earlier(b.end, a.start, chains)
}

inline fn count_earlier(years: batch.Row, others: batch.Row, chains: Size) -> Int {
  claim if batch.is_no_later(others, years) { result == 0 }

  var count = 0
  for k in 0..lanes { count += Int(k < chains and years[k] < others[k]) }
  count
}

inline fn PhaseTallies.add(edit self, edit sums: PhaseSums, group: Group, span: Span) {
  @start.add(edit sums.start, group, lane => span.start[lane])
  @end.add(edit sums.end, group, lane => span.end[lane])
  if edit @length is some(length) {
    length.add(edit sums.length, group, lane => span.end[lane] - span.start[lane])
  }
}

inline fn GapTallies.add(edit self, edit sums: Sums, group: Group, a: Span, b: Span) {
  @years.add(edit sums, group, lane => gap_between(a, b, lane))
  @precedence.add(a, b, group.chains)
}

// The sweeps since the last set have pushed the histograms out of the cache, so each is fetched
// this many samples ahead.
const lookahead = 4

// Likewise for a later phase, and the gap before it.
inline fn Survey.prefetch_phase(self, at: Size) {
  ahead = @phases.get(at) else return
  ahead.start.histogram.prefetch()
  ahead.end.histogram.prefetch()
  @gaps[at - 1].years.histogram.prefetch()
}

simd fn Survey.add(edit self, edit sums: SurveySums, site: Site, group: Group, kept: Kept) {
  spec was_fitting = (old self).fits(site) and kept.obeys(site.frame.strata)
  claim if was_fitting { @fits(site) }

  for sample in 0..@samples.size {
    if @samples.get(sample + lookahead) is some(ahead) { ahead.histogram.prefetch() }
    row = kept.row(site.frame.date_places[sample])
    @samples[sample].add(edit sums.samples[sample], group, lane => row[lane])
  }

  var previous: Span? = none
  for at, phase in site.phases {
    invariant if was_fitting {
      @fits(site)
        and if previous is some(before) {
          at > 0 and before.covers(site.frame, site.phases[at - 1], kept)
        } else {
          true
        }
    }

    @prefetch_phase(at + 1)
    span = match phase.kind {
      :ordinary => span_of(site.frame, phase, kept)
      :bounded(number) => own_span(site, number, kept)
    }

    @phases[at].add(edit sums.phases[at], group, span)
    if previous is some(before) {
      proof if was_fitting {
        starts_by_the_others_end(site, kept, site.phases[at - 1], phase, before, span)
        starts_by_the_others_end(site, kept, phase, site.phases[at - 1], span, before)
      }

      @gaps[at - 1].add(edit sums.gaps[at - 1], group, before, span)
    }

    previous = span
  }
}

fn Survey.add_batch(edit self, site: Site, course: Course?, plan: Plan, first_chain: Size) {
  proved require if course is some(known) { known.follows(site.frame.strata) }

  // No gap becomes either way round if a sample of one phase lies beneath a sample of the other.
  claim if (old self).fits(site) { @fits(site) }

  group = Group {
    first_seed: plan.seed_of(first_chain),
    chains: min(plan.chains - first_chain, lanes),
    half_length: plan.schedule.keep / 2,
  }

  var sums = SurveySums(self)
  narrow.run(site.frame.strata, course, plan.schedule, group.first_seed, kept => {
    invariant if (old self).fits(site) { @fits(site) }

    @add(edit sums, site, group, kept)
  })
}

fn Survey.merge(edit self, other: Survey) {
  claim every site: Site {
    if (old self).fits(site) and other.fits(site) { @fits(site) }
  }

  for at, edit sample in @samples { sample.merge(other.samples[at]) }
  for at, edit phase in @phases { phase.merge(other.phases[at]) }
  for at, edit gap in @gaps { gap.merge(other.gaps[at]) }
}

// The batches are shared among this many jobs, each of which has a Survey in memory.
const max_jobs = 16

pub fn run(site: Site, plan: Plan) -> Survey {
  course = Course.of(site.frame.strata)
  parallel.fold(
    plan.chains.ceil_div(lanes),
    max_jobs,
    Survey(site),
    (edit survey, number) => survey.add_batch(site, course, plan, number * lanes),
    (edit survey, take other) => survey.merge(other),
  )
}
