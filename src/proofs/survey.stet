// Why a phase is never counted as coming first if it has a sample over one of the other's.
part of survey

spec fn has_sample_beneath(strata: Strata, lower: Phase, upper: Phase) -> Bool {
  any below in lower.layers {
    any above in upper.layers {
      strata.lies_over(above, below)
        and strata.layers[below].samples.size > 0
        and strata.layers[above].samples.size > 0
    }
  }
}

// Whether the counts are as the orderings allow.
spec fn Precedence.fits(self, strata: Strata, a: Phase, b: Phase) -> Bool {
  claim if result and (has_sample_beneath(strata, a, b) or has_sample_beneath(strata, b, a)) {
    not @is_either_way_round()
  }

  @sets >= 0
    and (@b_first == 0 or not has_sample_beneath(strata, a, b))
    and (@a_first == 0 or not has_sample_beneath(strata, b, a))
}

spec fn Survey.fits(self, site: Site) -> Bool {
  @firsts.size == site.strata.layers.size + 1
    and @precedences.size == max(site.phases.size - 1, 0)
    and (every at, first in @firsts { first == site.strata.first_sample(at) })
    and every at, precedence in @precedences {
      precedence.fits(site.strata, site.phases[at], site.phases[at + 1])
    }
}

// Whether the sample's date is within the span, in every lane.
spec fn Span.has(self, kept: Kept, sample: Int) -> Bool {
  0 <= sample < kept.size()
    and batch.is_no_later(@start, kept.row(sample))
    and batch.is_no_later(kept.row(sample), @end)
}

spec fn Span.covers(self, strata: Strata, phase: Phase, kept: Kept) -> Bool {
  every at in phase.layers {
    every sample in strata.first_sample(at)..strata.first_sample(at + 1) { @has(kept, sample) }
  }
}

proof fn starts_by_the_others_end(
  strata: Strata,
  kept: Kept,
  lower: Phase,
  upper: Phase,
  below: Span,
  above: Span,
) {
  require kept.obeys(strata), below.covers(strata, lower, kept), above.covers(strata, upper, kept)
  claim if has_sample_beneath(strata, lower, upper) { batch.is_no_later(below.start, above.end) }

  prove every a in lower.layers {
    every b in upper.layers {
      if strata.lies_over(b, a)
          and strata.layers[a].samples.size > 0
          and strata.layers[b].samples.size > 0 {
        batch.is_no_later(below.start, above.end)
      }
    }
  } by {
    prove strata.first_sample(a) < strata.first_sample(a + 1)
      and strata.first_sample(b) < strata.first_sample(b + 1)
    prove batch.is_no_later(kept.row(strata.first_sample(a)), kept.row(strata.first_sample(b)))
  }
}
