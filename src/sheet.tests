import ./chain { Schedule }
import ./report
import ./site
import ./fixtures { sound_gap, sound_phase, sound_sample }
import ./survey { Plan }

fn range(low: Int, high: Int) -> Interval { Interval { low, high } }

fn gap_line(years: Interval, is_either_way_round: Bool) -> Text {
  gap_row(GapFinding { ..sound_gap("A", "B"), years, is_either_way_round }).line()
}

test "an overlap is negative" {
  expect gap_line(range(8, 222), false) == "gap\tA\tB\t8\t222\n"
  expect gap_line(range(-20, -3), false) == "gap\tA\tB\t-20\t-3\n"
  expect gap_line(range(-20, 0), false) == "gap\tA\tB\t-20\t0\n"
  expect gap_line(range(-12, 40), false) == "gap\tA\tB\t-12\t40\n"
}

test "a gap that's either way round runs from 0, unless it may be an overlap" {
  expect gap_line(range(each(0, 1, 4), 316), true) == "gap either way round\tA\tB\t0\t316\n"
  expect gap_line(range(-1, 86), true) == "gap either way round\tA\tB\t-1\t86\n"
}

test "there's no year 0, but a phase may last 0 years" {
  camp = PhaseFinding { ..sound_phase("Camp"), start: range(-9, 0), end: range(0, 1) }
  phases = [PhaseFinding { ..camp, name: "Old kiln", length: range(0, 7) }, camp]
  gap = GapFinding { ..sound_gap("Old kiln", "Camp"), years: range(-3, 0) }
  post = SampleFinding { ..sound_sample("post"), alone: range(-2499, 0), narrowed: range(0, 5) }
  expect text(Findings { phases, gaps: [gap], samples: [post] }) == """
    what\tname\twith\tfrom\tto
    start\tOld kiln\t\t-10\t-1
    end\tOld kiln\t\t-1\t1
    lasted\tOld kiln\t\t0\t7
    start\tCamp\t\t-10\t-1
    end\tCamp\t\t-1\t1
    gap\tOld kiln\tCamp\t-3\t0
    alone\tpost\tpit\t-2500\t-1
    in order\tpost\tpit\t-1\t5

    """
}

// What follows splits the report's words by hand, as the diggers had to.

fn numbers_in(words: Str) -> List<Int> {
  words.replace("-", " ").words().filter_map(word => word.to_int())
}

fn split_years(words: Str) -> Text {
  numbers = numbers_in(words)
  (first, last) = (words.contains("BCE"), words.ends_with("BCE"))
  "{if first { "-" } else { "" }}{numbers[0]}\t{if last { "-" } else { "" }}{numbers[1]}"
}

fn split_length(words: Str) -> Text {
  numbers = numbers_in(words)
  if words.starts_with("an overlap") { return "{-numbers[1]}\t{-numbers[0]}" }
  if not words.starts_with("up to") { return "{numbers[0]}\t{numbers[1]}" }
  "{if words.contains("overlap") { -numbers[1] } else { 0 }}\t{numbers[0]}"
}

// The cells of the report's table that has this first title, if there is one.
fn cells_under(printed: Str, title: Str) -> List<List<Text>> {
  section =
    printed.split_text("\n\n").first_where(each => each.starts_with("{title}  ")) else return []
  section.lines()[1..].map(line => {
    line.split_text("  ").map(cell => "{cell.trim()}").filter(cell => not cell.is_empty())
  })
}

fn split_report(printed: Str) -> Text {
  var lines = "what\tname\twith\tfrom\tto\n"
  for phase in cells_under(printed, "Phase") {
    lines.add("start\t{phase[0]}\t\t{split_years(phase[1])}\n")
    lines.add("end\t{phase[0]}\t\t{split_years(phase[2])}\n")
    for bounded in cells_under(printed, "Bounded phase") {
      if bounded[0] == phase[0] {
        lines.add("lasted\t{phase[0]}\t\t{split_length(bounded[1])}\n")
      }
    }
  }

  for gap in cells_under(printed, "Between") {
    what = if gap[2].contains("either way round") { "gap either way round" } else { "gap" }
    lines.add("{what}\t{gap[0]}\t{gap[1]}\t{split_length(gap[2])}\n")
  }

  for sample in cells_under(printed, "Sample") {
    lines.add("alone\t{sample[0]}\t{sample[1]}\t{split_years(sample[2])}\n")
    lines.add("in order\t{sample[0]}\t{sample[1]}\t{split_years(sample[3])}\n")
  }

  lines
}

fn expect_as_reported(found: Findings, plan: Plan) {
  expect text(found) == split_report(report.text(found, plan))
}

const hasty = Plan { seed: 1, chains: 2, schedule: Schedule { discard: 0, keep: 4, sweeps: 1 } }

test "each figure is the report's, on any site" (seed: u32) {
  dug = site.parse(fixtures.any_bounded_file())
  plan = Plan { ..hasty, seed }
  expect_as_reported(Findings.of(dug, survey.run(dug, plan)), plan)
}

test "each figure is the report's, for every range around 0" {
  low = each(-2..3)
  years = range(low, each(low..3))
  phase = PhaseFinding { ..sound_phase("A"), start: years, end: years }

  // Some sets have a gap, if it's either way round.
  is_either_way_round = years.high > 0 and each(true, false)
  gap = GapFinding { ..sound_gap("A", "B"), years, is_either_way_round }
  expect_as_reported(Findings { phases: [phase], gaps: [gap], samples: [] }, hasty)
}
