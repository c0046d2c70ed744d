// The findings, as text for the diggers.
import unicode
import ./calendar { Interval }
import ./findings { Findings, GapFinding, PhaseFinding, SampleFinding }
import ./survey { Plan }
import ./warnings { add_advice, add_misfits, names_if_misfit, warns_of }

// Whether the row is about `name`, and ends with the mark just if that's unsettled.
spec fn is_marked(row: [Text], name: Str, is_settled: Bool) -> Bool {
  row.size > 1 and row[0] == name and row[row.size - 1] == if is_settled { "" } else { "UNSETTLED" }
}

pub fn text(found: Findings, plan: Plan) -> Text {
  // It has each table, with the marks that the functions below put in them.
  claim found.phases.size == 0
    or result.contains(unicode.format_table(phase_rows(found.phases), []))
  claim found.phases.all(phase => phase.length is none)
    or result.contains(unicode.format_table(length_rows(found.phases), []))
  claim found.gaps.size == 0 or result.contains(unicode.format_table(gap_rows(found.gaps), []))
  claim result.contains(unicode.format_table(sample_rows(found.samples), []))

  // It also warns of each unsettled phase by name.
  claim every phase in found.phases { phase.is_settled() or warns_of(result, phase.name) }

  // It names each sample that disagrees with its layer.
  claim every sample in found.samples { names_if_misfit(result, sample) }

  var report = heading(plan)
  if not found.phases.is_empty() {
    add_section(edit report, unicode.format_table(phase_rows(found.phases), []))
  }

  if found.phases.any(phase => phase.length is not none) {
    add_section(edit report, unicode.format_table(length_rows(found.phases), []))
  }

  if not found.gaps.is_empty() {
    add_section(edit report, unicode.format_table(gap_rows(found.gaps), []))
  }

  add_section(edit report, unicode.format_table(sample_rows(found.samples), []))
  if found.samples.all(sample => sample.misfit is none) {
    add_section(edit report, "No sample disagrees with its layer.\n")
  }

  add_misfits(edit report, found.samples)
  if not found.is_settled() { add_advice(edit report, found.phases) }
  report
}

fn add_section(edit report: Text, section: Str) {
  claim report.contains(section) and (old report).bytes.is_prefix_of(report)

  report.add("\n{section}")
}

// Has all that's needed to replay a chain.
fn heading(plan: Plan) -> Text {
  schedule = plan.schedule
  seeds = "{plan.seed_of(0)} to {plan.seed_of(plan.chains - 1)}"
  options = "--discard {schedule.discard} --keep {schedule.keep} --sweeps {schedule.sweeps}"
  "95% ranges from {plan.chains} chains (seeds {seeds}, {options})\n"
}

fn mark(is_settled: Bool) -> Text {
  if is_settled { "" } else { "UNSETTLED" }
}

fn phase_rows(phases: [PhaseFinding]) -> List<List<Text>> {
  claim result.size == phases.size + 1
  claim every at, phase in phases { is_marked(result[at + 1], phase.name, phase.is_settled()) }

  under_titles(["Phase", "Start", "End"], phases.map(phase => {
    [phase.name, phase.start.years_text(), phase.end.years_text(), mark(phase.is_settled())]
  }))
}

fn length_rows(phases: [PhaseFinding]) -> List<List<Text>> {
  spec bounded = phases.filter(phase => phase.length is not none)
  claim result.size == bounded.size + 1
  claim every at, phase in bounded { is_marked(result[at + 1], phase.name, phase.is_settled()) }

  under_titles(["Bounded phase", "Lasted"], phases.filter_map(phase => {
    length = try phase.length
    [phase.name, "{length.low}-{length.high} years", mark(phase.is_settled())]
  }))
}

fn under_titles(titles: List<Text>, take rows: List<List<Text>>) -> List<List<Text>> {
  rows.insert(0, titles)
  rows
}

fn gap_text(years: Interval, is_either_way_round: Bool) -> Text {
  unit = if years.high == 1 { "year" } else { "years" }
  longest = "up to {years.high} {unit}"
  overlap = if years.low < 0 { ", or an overlap of up to {-years.low}" } else { "" }
  if is_either_way_round { return "{longest} either way round{overlap}" }
  if years.low >= 0 { return "{years.low}-{years.high} years" }
  if years.high <= 0 { return "an overlap of {-years.high}-{-years.low} years" }
  "{longest}{overlap}"
}

fn gap_rows(gaps: [GapFinding]) -> List<List<Text>> {
  claim result.size == gaps.size + 1
  claim every at, gap in gaps { is_marked(result[at + 1], gap.between.0, gap.is_settled) }

  under_titles(["Between", "And", "Gap"], gaps.map(gap => {
    [
      gap.between.0,
      gap.between.1,
      gap_text(gap.years, gap.is_either_way_round),
      mark(gap.is_settled),
    ]
  }))
}

// Rounds down, so that a sample just under the line isn't shown as on it.
fn percent(share: F64) -> Text { "{(100.0 * share).floor()}%" }

fn sample_rows(samples: [SampleFinding]) -> List<List<Text>> {
  claim result.size == samples.size + 1
  claim every at, sample in samples { is_marked(result[at + 1], sample.name, sample.is_settled) }

  under_titles(["Sample", "Layer", "Alone", "In order", "Agreement"], samples.map(sample => [
    sample.name,
    sample.layer,
    sample.alone.years_text(),
    sample.narrowed.years_text(),
    percent(sample.agreement()),
    mark(sample.is_settled),
  ]))
}
