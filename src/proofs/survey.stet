// Why a phase is never counted as coming first if it has a sample over one of the other's.
part of survey

spec fn has_sample_beneath(strata: Strata, lower: Phase, upper: Phase) -> Bool {
  any below in lower.layers {
    any above in upper.layers {
      strata.lies_over(above, below)
        and strata.layers[below].samples.size > 0
        and strata.layers[above].samples.size > 0
    }
  }
}

// Whether the counts are as the orderings allow.
spec fn Precedence.fits(self, strata: Strata, a: Phase, b: Phase) -> Bool {
  claim if result and (has_sample_beneath(strata, a, b) or has_sample_beneath(strata, b, a)) {
    not @is_either_way_round()
  }

  @sets >= 0
    and (@b_first == 0 or not has_sample_beneath(strata, a, b))
    and (@a_first == 0 or not has_sample_beneath(strata, b, a))
}

spec fn Survey.fits(self, site: Site) -> Bool {
  @gaps.size == max(site.phases.size - 1, 0) and every at, gap in @gaps {
    gap.precedence.fits(site.strata, site.phases[at], site.phases[at + 1])
  }
}

// Whether the sample's date is within the span, in every lane.
spec fn Span.has(self, kept: Kept, sample: Int) -> Bool {
  0 <= sample < kept.size()
    and batch.is_no_later(@start, kept.row(sample))
    and batch.is_no_later(kept.row(sample), @end)
}

// Whether every sample in the phase's layers is.
spec fn Span.covers(self, frame: Frame, phase: Phase, kept: Kept) -> Bool {
  every at in phase.layers {
    0 <= at < frame.places.size
      and every sample in frame.firsts[frame.places[at]]..frame.firsts[frame.places[at] + 1] {
        @has(kept, sample)
      }
  }
}

// The first date of a part.
spec fn date_of(frame: Frame, part: Int) -> Int {
  require 0 <= part < frame.places.size

  frame.firsts[frame.places[part]]
}

spec fn is_dated(frame: Frame, part: Int) -> Bool {
  0 <= part < frame.places.size and frame.strata.layers[frame.places[part]].samples.size > 0
}

proof fn boundaries_enclose(
  strata: Strata,
  frame: Frame,
  phase: Phase,
  number: Int,
  kept: Kept,
  span: Span,
) {
  spec (start, end) = (start_part(strata, number), end_part(strata, number))

  require kept.obeys(frame.strata), frame.encloses(strata, phase.layers, number)
  require is_dated(frame, start),
    date_of(frame, start) < kept.size(),
    span.start == kept.row(date_of(frame, start))
  require is_dated(frame, end),
    date_of(frame, end) < kept.size(),
    span.end == kept.row(date_of(frame, end))

  claim span.covers(frame, phase, kept)
}

proof fn starts_by_the_others_end(
  site: Site,
  kept: Kept,
  lower: Phase,
  upper: Phase,
  below: Span,
  above: Span,
) {
  spec (strata, frame) = (site.strata, site.frame)

  require kept.obeys(frame.strata),
    below.covers(frame, lower, kept),
    above.covers(frame, upper, kept)

  claim if has_sample_beneath(strata, lower, upper) { batch.is_no_later(below.start, above.end) }

  prove every a in lower.layers {
    every b in upper.layers {
      if strata.lies_over(b, a)
          and strata.layers[a].samples.size > 0
          and strata.layers[b].samples.size > 0 {
        batch.is_no_later(below.start, above.end)
      }
    }
  } by {
    prove batch.is_no_later(kept.row(date_of(frame, a)), kept.row(date_of(frame, b)))
  }
}
