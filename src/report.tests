import ./chain { Schedule }
import ./fixtures { decade, dispute_about, sound_gap, sound_phase, sound_sample }

test "a gap that may be an overlap says so" {
  expect gap_text(Interval { low: 0, high: 40 }, false) == "0-40 years"
  expect gap_text(Interval { low: -40, high: -5 }, false) == "an overlap of 5-40 years"
  expect gap_text(Interval { low: -40, high: 1 }, false)
    == "up to 1 year, or an overlap of up to 40"
  expect gap_text(Interval { low: -1900, high: 1800 }, false)
    == "up to 1800 years, or an overlap of up to 1900"
}

test "a gap that's either way round has no least length, and keeps its mark" {
  expect gap_text(Interval { low: 4, high: 316 }, true) == "up to 316 years either way round"
  expect gap_text(Interval { low: 0, high: 1 }, true) == "up to 1 year either way round"
  expect gap_text(Interval { low: -105, high: 86 }, true)
    == "up to 86 years either way round, or an overlap of up to 105"
  expect gap_text(Interval { low: -1, high: 1 }, true)
    == "up to 1 year either way round, or an overlap of up to 1"

  gap = GapFinding {
    ..sound_gap("A", "B"),
    years: decade(5),
    is_either_way_round: true,
    is_settled: false,
  }

  expect gap_rows([gap])[1] == ["A", "B", "up to 15 years either way round", "UNSETTLED"]
}

const five_chains = Plan {
  seed: 2,
  chains: 5,
  schedule: Schedule { discard: 1, keep: 4, sweeps: 3 },
}

test "each finding has its place in the report" {
  kiln = PhaseFinding {
    name: "Kiln",
    start: decade(50),
    end: decade(70),
    dispute: dispute_about("its end", 2_000_003, 2_000_001),
  }

  post = SampleFinding { ..sound_sample("post"), log_agreement: F64(0.599).ln(), misfit: :too_old }
  slag = SampleFinding {
    ..sound_sample("slag"),
    log_agreement: F64(0.105).ln(),
    misfit: :too_young,
    is_settled: false,
  }

  found = Findings {
    phases: [sound_phase("Camp"), kiln],
    gaps: [GapFinding { ..sound_gap("Camp", "Kiln"), is_settled: false }],
    samples: [post, slag],
  }

  expect text(found, five_chains) == """
    95% ranges from 5 chains (seeds 2000000 to 2000004, --discard 1 --keep 4 --sweeps 3)

    Phase  Start     End
    Camp   10-20 CE  30-40 CE
    Kiln   50-60 CE  70-80 CE  UNSETTLED

    Between  And   Gap
    Camp     Kiln  15-25 years  UNSETTLED

    Sample  Layer  Alone        In order  Agreement
    post    pit    10 BCE-1 CE  5-15 CE   59%
    slag    pit    10 BCE-1 CE  5-15 CE   10%        UNSETTLED

    Samples that disagree with their layer:
      slag is too young for pit
      post is too old for pit

    Don't rely on what's UNSETTLED. Try more --sweeps, or leave out a sample that disagrees.
      Kiln: the chains disagree about its end (R-hat 1.50), most of all 2000003 and 2000001

    """
}

test "bounded phases have a table of their own, and an unsettled one is marked in both" {
  phases = [
    PhaseFinding {
      ..sound_phase("Kiln"),
      length: decade(1200),
      dispute: dispute_about("its length"),
    },
    sound_phase("Camp"),
    PhaseFinding { ..sound_phase("Yard"), length: Interval { low: 0, high: 1 } },
  ]

  lines =
    text(Findings { phases, gaps: [], samples: [] }, five_chains).lines().map(line => "{line}")
  expect lines[2..10].join("\n") == """
    Phase  Start     End
    Kiln   10-20 CE  30-40 CE  UNSETTLED
    Camp   10-20 CE  30-40 CE
    Yard   10-20 CE  30-40 CE

    Bounded phase  Lasted
    Kiln           1200-1210 years  UNSETTLED
    Yard           0-1 years
    """
  expect lines.last()
    == "  Kiln: the chains disagree about its length (R-hat 1.50), most of all 3 and 1"
}

// The proof stops where the rows go to the library, so this follows the mark on to the phase's
// line.
test "the mark ends the line of each unsettled phase, whatever its name" (
  named: List<(Text, Bool)>,
) {
  phases = named.map(((name, is_settled)) => PhaseFinding {
    ..sound_phase(name),
    dispute: if is_settled { none } else { dispute_about("its end") },
  })

  report = text(Findings { phases, gaps: [], samples: [] }, five_chains)
  for at, (_, is_settled) in named {
    expect report.lines()[at + 3]
      .ends_with(if is_settled { "30-40 CE" } else { "30-40 CE  UNSETTLED" })
  }
}
