// The findings, as text for the diggers.
import unicode
import ./calendar { Interval }
import ./findings { Dispute, Findings, GapFinding, Misfit, PhaseFinding, SampleFinding }
import ./survey { Plan }

pub fn text(found: Findings, plan: Plan) -> Text {
  var sections: List<Text> = [heading(plan)]
  if not found.phases.is_empty() { sections.push(phase_table(found.phases)) }
  if not found.gaps.is_empty() { sections.push(gap_table(found.gaps)) }
  sections.push(sample_table(found.samples))
  sections.push(misfit_list(found.samples))
  if not found.is_settled() { sections.push(unsettled_advice(found.phases)) }
  sections.join("\n")
}

// Has all that's needed to replay a chain.
fn heading(plan: Plan) -> Text {
  schedule = plan.schedule
  seeds = "{plan.seed_of(0)} to {plan.seed_of(plan.chains - 1)}"
  options = "--discard {schedule.discard} --keep {schedule.keep} --sweeps {schedule.sweeps}"
  "95% ranges from {plan.chains} chains (seeds {seeds}, {options})\n"
}

fn mark(is_settled: Bool) -> Text {
  if is_settled { "" } else { "UNSETTLED" }
}

fn table_of(titles: List<Text>, take rows: List<List<Text>>) -> Text {
  rows.insert(0, titles)
  unicode.format_table(rows, [])
}

fn phase_table(phases: [PhaseFinding]) -> Text {
  table_of(["Phase", "Start", "End"], phases.map(phase => {
    [phase.name, phase.start.years_text(), phase.end.years_text(), mark(phase.is_settled())]
  }))
}

fn gap_text(years: Interval) -> Text {
  if years.low >= 0 { return "{years.low}-{years.high} years" }
  if years.high <= 0 { return "an overlap of {-years.high}-{-years.low} years" }
  "up to {years.high.with_noun("year", "years")}, or an overlap of up to {-years.low}"
}

fn gap_table(gaps: [GapFinding]) -> Text {
  table_of(["Between", "And", "Gap"], gaps.map(gap => {
    [gap.between.0, gap.between.1, gap_text(gap.years), mark(gap.is_settled)]
  }))
}

// Rounds down, so that a sample just under the line isn't shown as on it.
fn percent(share: F64) -> Text { "{(100.0 * share).floor()}%" }

fn sample_table(samples: [SampleFinding]) -> Text {
  table_of(["Sample", "Layer", "Alone", "In order", "Agreement"], samples.map(sample => [
    sample.name,
    sample.layer,
    sample.alone.years_text(),
    sample.narrowed.years_text(),
    percent(sample.agreement),
    mark(sample.is_settled),
  ]))
}

table misfit_text(misfit: Misfit) -> Str {
  :too_old      => "is too old for"
  :too_young    => "is too young for"
  :stands_apart => "shares no years with the other samples in"
}

// The worst comes first, since one bad sample can drag its neighbors out of agreement too.
fn misfit_list(samples: [SampleFinding]) -> Text {
  lines = samples.sorted_by(sample => sample.agreement).filter_map(sample => {
    "  {sample.name} {misfit_text(try sample.misfit)} {sample.layer}\n"
  })

  if lines.is_empty() { return "No sample disagrees with its layer.\n" }
  "Samples that disagree with their layer:\n{lines.join("")}"
}

fn dispute_text(dispute: Dispute) -> Text {
  found = dispute.disagreement
  seeds = "{found.lowest_seed} and {found.highest_seed}"
  "the chains disagree about {dispute.about} (R-hat {found.r_hat.to_fixed(2)}), most of all {seeds}"
}

fn unsettled_advice(phases: [PhaseFinding]) -> Text {
  lines = phases.filter_map(phase => "  {phase.name}: {dispute_text(try phase.dispute)}\n")
  remedy = "Try more --sweeps, or leave out a sample that disagrees."
  "Don't rely on what's UNSETTLED. {remedy}\n{lines.join("")}"
}
