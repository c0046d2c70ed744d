// What the diggers are warned of: the samples that disagree with their layer, and what's unsettled.
// The report ends with these warnings, and the table has them on standard error.
import ./findings { Dispute, Findings, Misfit, PhaseFinding, SampleFinding }

table misfit_text(misfit: Misfit) -> Str {
  :too_old                 => "is too old for"
  :too_young               => "is too young for"
  :stray(:stands_apart)    => "shares no years with the other samples in"
  :stray(:in_group_apart)  => "is in a group that shares no years with the other samples in"
  :stray(:apart_from_most) => "shares no years with most of the samples in"
}

pub spec fn names_if_misfit(report: [u8], sample: SampleFinding) -> Bool {
  if sample.misfit is some(misfit) {
    report.contains("  " + sample.name + " " + misfit_text(misfit) + " " + sample.layer + "\n")
  } else {
    true
  }
}

// Adds nothing if no sample disagrees. The worst comes first, since one bad sample can drag its
// neighbors out of agreement too.
pub fn add_misfits(edit report: Text, samples: [SampleFinding]) {
  claim (old report).bytes.is_prefix_of(report)
  claim every sample in samples { names_if_misfit(report, sample) }

  if samples.all(sample => sample.misfit is none) { return }
  report.add("\nSamples that disagree with their layer:\n")
  sorted = samples.sorted_by(sample => sample.log_agreement)
  for count, sample in sorted {
    invariant every done in sorted[..count] { names_if_misfit(report, done) }

    misfit = sample.misfit else continue
    report.add("  {sample.name} {misfit_text(misfit)} {sample.layer}\n")
  }
}

fn dispute_text(dispute: Dispute) -> Text {
  found = dispute.disagreement
  seeds = if found.lowest_seed == found.highest_seed {
    "the two halves of {found.lowest_seed}"
  } else {
    "{found.lowest_seed} and {found.highest_seed}"
  }

  subject = match found.aspect {
    :mean => dispute.about
    :spread => "the spread of {dispute.about}"
  }

  "about {subject} (R-hat {found.r_hat.to_fixed(2)}), most of all {seeds}"
}

pub spec fn warns_of(report: [u8], phase: [u8]) -> Bool {
  report.contains("\nDon't rely on what's UNSETTLED. ")
    and report.contains("  " + phase + ": the chains disagree")
}

pub fn add_advice(edit report: Text, phases: [PhaseFinding]) {
  claim (old report).bytes.is_prefix_of(report)
  claim every phase in phases { phase.is_settled() or warns_of(report, phase.name) }

  report.add("\nDon't rely on what's UNSETTLED. ")
  report.add("Try more --sweeps, or leave out a sample that disagrees.\n")
  for phase in phases {
    invariant (old report).bytes.is_prefix_of(report)
      and report.contains("\nDon't rely on what's UNSETTLED. ")

    dispute = phase.dispute else continue
    report.add("  {phase.name}: the chains disagree {dispute_text(dispute)}\n")
  }
}

// All that the report would mark or name, to go with a table that has only the ranges.
pub fn for_table(found: Findings) -> Text? {
  claim (result is none) == (found.is_settled() and found.samples.all(each => each.misfit is none))
  claim if result is some(notice) {
    (every phase in found.phases { phase.is_settled() or warns_of(notice, phase.name) })
      and every sample in found.samples { names_if_misfit(notice, sample) }
  }

  var notice = ""
  add_misfits(edit notice, found.samples)
  if not found.is_settled() {
    notice.add("\n{unsettled_lines(found)}")
    add_advice(edit notice, found.phases)
  }

  if notice.is_empty() { return none }
  "strata: the table doesn't show these warnings.\n{notice}"
}

fn unsettled_lines(found: Findings) -> Text {
  var lines = ""
  for phase in found.phases {
    if not phase.is_settled() { lines.add("Phase {phase.name} is UNSETTLED\n") }
  }

  for gap in found.gaps {
    if not gap.is_settled {
      lines.add("The gap between {gap.between.0} and {gap.between.1} is UNSETTLED\n")
    }
  }

  for sample in found.samples {
    if not sample.is_settled { lines.add("Sample {sample.name} is UNSETTLED\n") }
  }

  lines
}
