// The findings' ranges, as one table for a spreadsheet, with tabs between its columns.
import ./calendar { Interval, signed_year }
import ./findings { Findings, GapFinding, PhaseFinding, SampleFinding }

// `other` is the column `with`.
data Row { what: Text, name: Text, other: Text = "", range: Interval }

// No name has a tab or a line break, so none needs quotes.
pub fn text(found: Findings) -> Text {
  "what\tname\twith\tfrom\tto\n" + rows(found).map(row => row.line()).join("")
}

fn Row.line(self) -> Text { "{@what}\t{@name}\t{@other}\t{@range.low}\t{@range.high}\n" }

fn rows(found: Findings) -> List<Row> {
  found.phases.flat_map(phase => phase_rows(phase))
    + found.gaps.map(gap => gap_row(gap))
    + found.samples.flat_map(sample => sample_rows(sample))
}

fn signed(years: Interval) -> Interval {
  // There's no year 0, and the lesser stays first.
  claim result.low != 0 and result.high != 0
  claim (result.low <= result.high) == (years.low <= years.high)

  Interval { low: signed_year(years.low), high: signed_year(years.high) }
}

fn phase_rows(phase: PhaseFinding) -> List<Row> {
  ends: List<Row> = [
    Row { what: "start", name: phase.name, range: signed(phase.start) },
    Row { what: "end", name: phase.name, range: signed(phase.end) },
  ]

  length = phase.length else return ends
  ends + [Row { what: "lasted", name: phase.name, range: length }]
}

fn gap_row(gap: GapFinding) -> Row {
  // It's never narrower than the chains found, and never a definite gap if the order is unknown.
  claim result.range.low <= gap.years.low and result.range.high == gap.years.high
  claim if gap.is_either_way_round { result.range.low <= 0 }

  row = Row { what: "gap", name: gap.between.0, other: gap.between.1, range: gap.years }
  if not gap.is_either_way_round { return row }

  // If their order is unknown, there may have been no gap at all.
  range = Interval { ..gap.years, low: min(gap.years.low, 0) }
  Row { ..row, what: "gap either way round", range }
}

fn sample_rows(sample: SampleFinding) -> List<Row> {
  [
    Row { what: "alone", name: sample.name, other: sample.layer, range: signed(sample.alone) },
    Row {
      what: "in order",
      name: sample.name,
      other: sample.layer,
      range: signed(sample.narrowed),
    },
  ]
}
