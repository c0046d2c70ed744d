// What the tallies say: the ranges, which of them are unsettled, and which samples disagree.
import ./calendar { Interval }
import ./convergence { Disagreement }
import ./site { Site }
import ./strata { Layer }
import ./strays { Stray, strays_among }
import ./survey { GapTallies, Survey }
import ./tally { Tally }

// The usual line for Bronk Ramsey's agreement index.
const min_agreement = 0.6

// How a sample disagrees with its layer.
pub type Misfit = too_old | too_young | stray(Stray)

pub data SampleFinding {
  name: Text,
  layer: Text,
  alone: Interval,
  narrowed: Interval,
  // Unlike the agreements themselves, these still differ for samples that are far out of order.
  log_agreement: F64,
  misfit: Misfit?,
  is_settled: Bool,
}

// How likely its curves find its kept dates, compared with dates that nothing has narrowed.
pub fn SampleFinding.agreement(self) -> F64 { @log_agreement.exp() }

// A sample whose agreement is under 60% never passes as fitting its layer.
pub spec fn SampleFinding.is_judged(self) -> Bool {
  not (@agreement() < 0.6) or @misfit is not none
}

// The thing that a phase's chains disagree about most.
pub data Dispute { about: Text, disagreement: Disagreement }

// Only a bounded phase has a length.
pub data PhaseFinding {
  name: Text,
  start: Interval,
  end: Interval,
  length: Interval? = none,
  dispute: Dispute?,
}

pub fn PhaseFinding.is_settled(self) -> Bool { @dispute is none }

pub data GapFinding {
  between: (Text, Text),
  years: Interval,
  is_either_way_round: Bool,
  is_settled: Bool,
}

pub data Findings {
  phases: List<PhaseFinding>,
  gaps: List<GapFinding>,
  samples: List<SampleFinding>,
}

pub fn Findings.is_settled(self) -> Bool {
  @phases.all(phase => phase.is_settled())
    and @gaps.all(gap => gap.is_settled)
    and @samples.all(sample => sample.is_settled)
}

pub spec fn is_agreed(tally: Tally) -> Bool { tally.disagreement() is none }

// Whether the chains agree about a phase's start, its end, each of its samples, and its length if
// it's bounded.
pub spec fn is_phase_agreed(site: Site, survey: Survey, phase: Int) -> Bool {
  0 <= phase < min(site.phases.size, survey.phases.size)
    and is_agreed(survey.phases[phase].start)
    and is_agreed(survey.phases[phase].end)
    and (not site.phases[phase].is_bounded()
      or survey.phases[phase].length is some(length) and is_agreed(length))
    and every at in site.phases[phase].layers { is_layer_agreed(site, survey, at) }
}

spec fn is_layer_agreed(site: Site, survey: Survey, at: Int) -> Bool {
  every sample in site.strata.first_sample(at)..site.strata.first_sample(at + 1) {
    sample < survey.samples.size and is_agreed(survey.samples[sample])
  }
}

pub fn Findings.of(site: Site, survey: Survey) -> Findings {
  require survey.has_phases_of(site)

  // A phase is settled just when its chains agree about its start, its end, all of its samples, and
  // its length if it's bounded.
  claim result.phases.size == site.phases.size and every at, phase in result.phases {
    phase.name == site.phases[at].name and phase.is_settled() == is_phase_agreed(site, survey, at)
  }

  claim every at, phase in result.phases {
    (phase.length is not none) == site.phases[at].is_bounded()
  }

  // A sample is settled just when they agree about it, and a gap needs both of its phases too.
  claim result.samples.size == site.strata.first_sample(site.strata.layers.size)
    and every at, sample in result.samples {
      at < survey.samples.size and sample.is_settled == is_agreed(survey.samples[at])
    }

  claim result.gaps.size == survey.gaps.size and every at, gap in result.gaps {
    gap.is_settled
      == (is_agreed(survey.gaps[at].years)
        and is_phase_agreed(site, survey, at)
        and is_phase_agreed(site, survey, at + 1))
  }

  claim every sample in result.samples { sample.is_judged() }

  firsts = site.strata.first_samples()
  var phases = List<PhaseFinding>()
  for at, phase in site.phases {
    tallies = survey.phases[at]
    phases.push(PhaseFinding {
      name: phase.name,
      start: tallies.start.histogram.range(),
      end: tallies.end.histogram.range(),
      length: tallies.length.map(length => length.histogram.range()),
      dispute: worst_dispute(site, survey, firsts, at),
    })
  }

  var samples = List<SampleFinding>()
  for at, layer in site.strata.layers {
    invariant samples.size == firsts[at] and every done, sample in samples {
      done < survey.samples.size and sample.is_settled == is_agreed(survey.samples[done])
    }

    samples.append(judge_samples(layer, survey.samples[firsts[at]..firsts[at + 1]]))
  }

  gaps =
    List.filled_by(survey.gaps.size, at => judge_gap(survey.gaps[at], phases[at], phases[at + 1]))
  Findings { phases, gaps, samples }
}

fn dispute_over(about: Str, tally: Tally) -> Dispute? {
  claim (result is none) == is_agreed(tally)

  Dispute { about, disagreement: try tally.disagreement() }
}

// Of two that are as bad, it's the first.
fn worse_of(take a: Dispute?, take b: Dispute?) -> Dispute? {
  claim (result is none) == (a is none and b is none)

  (some(first), some(second)) = (a, b) else return a else b
  if second.disagreement.r_hat > first.disagreement.r_hat { b } else { a }
}

// `firsts` has the number of each layer's first sample.
fn worst_dispute(site: Site, survey: Survey, firsts: [Size], phase: Size) -> Dispute? {
  proved require survey.has_phases_of(site)
  proved require firsts.size == site.strata.layers.size + 1
  proved require every at, first in firsts { first == site.strata.first_sample(at) }
  claim (result is none) == is_phase_agreed(site, survey, phase)

  tallies = survey.phases[phase]
  var worst =
    worse_of(dispute_over("its start", tallies.start), dispute_over("its end", tallies.end))
  if tallies.length is some(length) { worst = worse_of(worst, dispute_over("its length", length)) }

  spec are_ends_agreed = worst is none
  layers = site.phases[phase].layers
  for count, at in layers {
    // There's no dispute so far just if the ends and the layers that are done are all agreed.
    invariant (worst is none)
      == (are_ends_agreed and every done in layers[..count] { is_layer_agreed(site, survey, done) })

    spec was_agreed = worst is none
    for i, sample in site.strata.layers[at].samples {
      invariant (worst is none)
        == (was_agreed and every done in firsts[at]..firsts[at] + i {
          done < survey.samples.size and is_agreed(survey.samples[done])
        })

      worst = worse_of(worst, dispute_over("sample {sample.name}", survey.samples[firsts[at] + i]))
    }
  }

  worst
}

fn judge_gap(tallies: GapTallies, a: PhaseFinding, b: PhaseFinding) -> GapFinding {
  GapFinding {
    between: (a.name, b.name),
    years: tallies.years.histogram.range(),
    is_either_way_round: tallies.precedence.is_either_way_round(),
    is_settled: tallies.years.disagreement() is none and a.is_settled() and b.is_settled(),
  }
}

fn judge_samples(layer: Layer, tallies: [Tally]) -> List<SampleFinding> {
  claim result.size == tallies.size
  claim every at, sample in result { sample.is_settled == is_agreed(tallies[at]) }
  claim every sample in result { sample.is_judged() }

  ranges = tallies.map(tally => tally.histogram.range())
  strays = strays_among(ranges)
  List.filled_by(tallies.size, at => {
    likelihood = layer.samples[at].likelihood
    kept = tallies[at].histogram
    log_agreement = kept.log_mean_of(year => likelihood.log_density(i32(year)))
      - likelihood.typical_density().ln()
    misfit: Misfit? = if log_agreement.exp() < min_agreement {
      if kept.mean_of(year => likelihood.chance_by(year)) > 0.5 { :too_old } else { :too_young }
    } else {
      strays[at].map(how => Misfit.stray(how))
    }

    SampleFinding {
      name: layer.samples[at].name,
      layer: layer.name,
      alone: likelihood.range(),
      narrowed: ranges[at],
      log_agreement,
      misfit,
      is_settled: tallies[at].disagreement() is none,
    }
  })
}
