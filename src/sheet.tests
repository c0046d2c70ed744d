fn range(low: Int, high: Int) -> Interval { Interval { low, high } }

fn gap_line(years: Interval, is_either_way_round: Bool) -> Text {
  gap_row(GapFinding { between: ("A", "B"), years, is_either_way_round, is_settled: true }).line()
}

test "an overlap is negative" {
  expect gap_line(range(8, 222), false) == "gap\tA\tB\t8\t222\n"
  expect gap_line(range(-20, -3), false) == "gap\tA\tB\t-20\t-3\n"
  expect gap_line(range(-20, 0), false) == "gap\tA\tB\t-20\t0\n"
  expect gap_line(range(-12, 40), false) == "gap\tA\tB\t-12\t40\n"
}

test "a gap that's either way round runs from 0, unless it may be an overlap" {
  expect gap_line(range(each(0, 1, 4), 316), true) == "gap either way round\tA\tB\t0\t316\n"
  expect gap_line(range(-1, 86), true) == "gap either way round\tA\tB\t-1\t86\n"
}

test "there's no year 0, but a phase may last 0 years" {
  camp = PhaseFinding { name: "Camp", start: range(-9, 0), end: range(0, 1), dispute: none }
  post = SampleFinding {
    name: "post",
    layer: "pit",
    alone: range(-2499, 0),
    narrowed: range(0, 5),
    log_agreement: 0.0,
    misfit: none,
    is_settled: true,
  }

  phases = [PhaseFinding { ..camp, name: "Old kiln", length: range(0, 7) }, camp]
  gap = GapFinding {
    between: ("Old kiln", "Camp"),
    years: range(-3, 0),
    is_either_way_round: false,
    is_settled: true,
  }

  expect text(Findings { phases, gaps: [gap], samples: [post] }) == """
    what\tname\twith\tfrom\tto
    start\tOld kiln\t\t-10\t-1
    end\tOld kiln\t\t-1\t1
    lasted\tOld kiln\t\t0\t7
    start\tCamp\t\t-10\t-1
    end\tCamp\t\t-1\t1
    gap\tOld kiln\tCamp\t-3\t0
    alone\tpost\tpit\t-2500\t-1
    in order\tpost\tpit\t-1\t5

    """
}
