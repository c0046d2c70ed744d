// What the tallies say: the ranges, which of them are unsettled, and which samples disagree.
import ./calendar { Interval }
import ./convergence { Disagreement }
import ./site { Site }
import ./strata { Layer }
import ./survey { Survey }
import ./tally { Tally }

// The usual line for Bronk Ramsey's agreement index.
const min_agreement = 0.6

// How a sample disagrees with its layer.
pub type Misfit = too_old | too_young | stands_apart

pub data SampleFinding {
  name: Text,
  layer: Text,
  alone: Interval,
  narrowed: Interval,
  // How likely its curves find its kept dates, compared with dates that nothing has narrowed.
  agreement: F64,
  misfit: Misfit?,
  is_settled: Bool,
}

// The thing that a phase's chains disagree about most.
pub data Dispute { about: Text, disagreement: Disagreement }

pub data PhaseFinding { name: Text, start: Interval, end: Interval, dispute: Dispute? }

pub fn PhaseFinding.is_settled(self) -> Bool { @dispute is none }

pub data GapFinding { between: (Text, Text), years: Interval, is_settled: Bool }

pub data Findings {
  phases: List<PhaseFinding>,
  gaps: List<GapFinding>,
  samples: List<SampleFinding>,
}

pub fn Findings.is_settled(self) -> Bool {
  @phases.all(phase => phase.is_settled())
    and @gaps.all(gap => gap.is_settled)
    and @samples.all(sample => sample.is_settled)
}

pub fn Findings.of(site: Site, survey: Survey) -> Findings {
  phases = List.filled_by(site.phases.size, at => PhaseFinding {
    name: site.phases[at].name,
    start: survey.starts[at].histogram.range(),
    end: survey.ends[at].histogram.range(),
    dispute: worst_dispute(site, survey, at),
  })

  var samples = List<SampleFinding>()
  for at, layer in site.strata.layers {
    samples.append(judge_samples(layer, survey.samples_in(at)))
  }

  gaps =
    List.filled_by(survey.gaps.size, at => judge_gap(survey.gaps[at], phases[at], phases[at + 1]))
  Findings { phases, gaps, samples }
}

fn dispute_over(about: Str, tally: Tally) -> Dispute? {
  Dispute { about, disagreement: try tally.convergence.disagreement() }
}

fn worst_dispute(site: Site, survey: Survey, phase: Size) -> Dispute? {
  // A phase never passes as settled if its chains disagree about its start or its end.
  claim if result is none {
    survey.starts[phase].convergence.disagreement() is none
      and survey.ends[phase].convergence.disagreement() is none
  }

  var disputes: List<Dispute?> = [
    dispute_over("its start", survey.starts[phase]),
    dispute_over("its end", survey.ends[phase]),
  ]
  for at in site.phases[phase].layers {
    for i, sample in site.strata.layers[at].samples {
      disputes.push(dispute_over("sample {sample.name}", survey.samples_in(at)[i]))
    }
  }

  disputes.filter_map(dispute => dispute).max_by(dispute => dispute.disagreement.r_hat)
}

fn judge_gap(tally: Tally, a: PhaseFinding, b: PhaseFinding) -> GapFinding {
  GapFinding {
    between: (a.name, b.name),
    years: tally.histogram.range(),
    is_settled: tally.convergence.disagreement() is none and a.is_settled() and b.is_settled(),
  }
}

// This catches a sample that no ordering contradicts, such as one that's far too old in the bottom
// layer.
fn stands_apart(ranges: [Interval], at: Size) -> Bool {
  for other, range in ranges {
    if other != at and range.overlaps(ranges[at]) { return false }
  }

  ranges.size > 1
}

fn judge_samples(layer: Layer, tallies: [Tally]) -> List<SampleFinding> {
  ranges = tallies.map(tally => tally.histogram.range())
  List.filled_by(tallies.size, at => {
    likelihood = layer.samples[at].likelihood
    kept = tallies[at].histogram
    agreement = kept.mean_of(year => likelihood.density(i32(year))) / likelihood.typical_density()
    misfit: Misfit? = if agreement < min_agreement {
      if likelihood.mean() < kept.mean_of(year => F64(year)) { :too_old } else { :too_young }
    } else if stands_apart(ranges, at) {
      :stands_apart
    } else {
      none
    }

    SampleFinding {
      name: layer.samples[at].name,
      layer: layer.name,
      alone: likelihood.range(),
      narrowed: ranges[at],
      agreement,
      misfit,
      is_settled: tallies[at].convergence.disagreement() is none,
    }
  })
}
