// What the other tests share: made-up sites and findings, and slow ways to get the right answers.
import sim
import ./calendar { Interval }
import ./convergence { Disagreement }
import ./findings { Dispute, Findings, GapFinding, PhaseFinding, SampleFinding }
import ./likelihood { Bell, Likelihood }
import ./replay
import ./site { Site }
import ./strata { Dates, Layer, Sample, Strata }
import ./survey { Plan }

fn any_bell() -> Bell {
  Bell {
    center: sim.one_of([Sim.below(6), Sim.below(300), Sim.below(300), -59_999, 5000]),
    deviation: sim.one_of([1, 3, 40, 40, 10_000]),
    weight: sim.one_of([1.0, 1.0, 0.2, 1.0e-100]),
  }
}

// Has branches, layers with no samples, and curves that contradict the orderings.
pub fn any_strata() -> Strata {
  Strata.of(List.filled_by(1 + Sim.below(5), at => Layer {
    name: "{at}",
    below: List.filled_by(at, lower => lower).filter(_ => Sim.below(2) == 0),
    samples: List.filled_by(Sim.below(3), i => Sample {
      name: "{at}.{i}",
      likelihood: Likelihood { bells: List.filled_by(1 + Sim.below(3), _ => any_bell()) },
    }),
  }))
}

// Its curves all lie within a few centuries, and it has more layers and more ways between them.
pub fn any_town() -> Strata {
  Strata.of(List.filled_by(1 + Sim.below(9), at => Layer {
    name: "{at}",
    below: List.filled_by(min(at, Sim.below(4)), _ => Sim.below(at)),
    samples: List.filled_by(if at == 0 { 1 } else { sim.one_of([0, 0, 1, 1, 3]) }, i => Sample {
      name: "{at}.{i}",
      likelihood: any_nearby_curves(),
    }),
  }))
}

pub fn any_nearby_curves() -> Likelihood {
  Likelihood {
    bells: List.filled_by(1 + Sim.below(4), _ => Bell {
      center: Sim.below(300) - 150,
      deviation: sim.one_of([1, 4, 15, 40, 70, 300]),
      weight: sim.one_of([1.0, 1.0, 0.2, 1.0e-100]),
    }),
  }
}

// The file for a tangled site, in which up to three bounded phases and an ordinary one have some of
// the layers. Its curves may contradict the orderings.
pub fn any_bounded_file() -> Text {
  var text = "", members: List<List<Int>> = [[], [], [], [], []], counts = [0; 5]
  (size, is_in_runs) = (2 + Sim.below(8), Sim.below(2) == 0)
  for at in 0..size {
    below = List.filled_by(min(at, Sim.below(4)), _ => " L{at - 1 - Sim.below(min(at, 3))}")
    text.add("layer L{at}{if below.is_empty() { "" } else { " over" }}{below.join("")}\n")
    phase = if is_in_runs and Sim.below(4) > 0 { 2 - 3 * at / size } else { Sim.below(5) }
    members[phase].push(at)
    for i in 0..if at == 0 { 5 } else { sim.one_of([0, 0, 1, 2, 3, 5, 5]) } {
      curve = "{1 + Sim.below(200)} CE +- {sim.one_of([1, 15, 300])}"
      text.add("sample S{at}.{i} in L{at}: {curve}\n")
      counts[phase] += 1
    }
  }

  for phase in 0..4 {
    if counts[phase] == 0 { continue }
    kind = if phase < 3 and counts[phase] >= 5 { "bounded phase" } else { "phase" }
    text.add("{kind} P{phase}:{members[phase].map(at => " L{at}").join("")}\n")
  }

  text
}

pub const house = """
  # From the top down, as it was dug.
  phase Brick house: floor
  layer floor over fill pit   # relaid once
  sample F1 in floor: 2450 BCE +- 40 weight 0.7, 20 CE ± 5 weight 0.3

  layer fill
  layer pit
  sample P1 in pit: 2600 BC +- 30
  """

pub fn refusal_of(text: Str) -> Text {
  _ = site.parse(text) catch e { return e.message() }
  "accepted"
}

// The lines that give each of these layers five samples, which is enough for a bounded phase.
pub fn five_samples_each(layers: [Str], curve: Str = "2500 BCE +- 30") -> Text {
  lines = layers.flat_map(layer => {
    List.filled_by(5, i => "sample {layer}{i} in {layer}: {curve}\n")
  })

  lines.join("")
}

pub fn is_over(strata: Strata, upper: Int, lower: Int) -> Bool {
  strata.layers[upper].below.any(next => next == lower or is_over(strata, next, lower))
}

fn subsets_of(layers: [Int]) -> List<List<Int>> {
  last = layers.last() else return [[]]
  subsets_of(layers[..layers.size - 1]).flat_map(subset => [subset, subset + [last]])
}

// For each of these layers, the size of the tallest stack of them that includes it, by trying every
// choice of them.
pub fn tallest_stacks(strata: Strata, layers: [Int]) -> List<Int> {
  stacks = subsets_of(layers).filter(subset => {
    subset.all(a => subset.all(b => a <= b or is_over(strata, a, b)))
  })

  layers.map(own => {
    sizes = stacks.filter(stack => stack.has(own)).map(stack => stack.size)
    sizes.max() else panic("a layer alone is a stack")
  })
}

fn years_beneath(strata: Strata, dates: Dates, at: Int) -> List<Int> {
  strata.layers[at].below.flat_map(
    lower => dates[lower].map(year => Int(year)) + years_beneath(strata, dates, lower)
  )
}

pub fn expect_in_order(strata: Strata, dates: Dates) {
  expect dates.map(years => years.size) == strata.layers.map(layer => layer.samples.size)
  for at, years in dates {
    expect years_beneath(strata, dates, at).all(earlier => years.all(year => earlier <= year))
  }
}

// For each set that the plan's chains print when they're replayed, the year under each heading.
pub fn replayed_sets(dug: Site, plan: Plan) -> List<Map<Text, Int>> {
  var sets = List<Map<Text, Int>>()
  for number in 0..plan.chains {
    var printed = List<u8>()
    replay.write(dug, plan.schedule, plan.seed_of(number), line => printed.extend(line))
    rows = printed.utf8_lossy().lines().map(line => line.split('\t').map(cell => "{cell}"))
    for row in rows[1..] {
      years =
        row.filter_map(cell => cell.to_int()).map(year => if year < 0 { year + 1 } else { year })
      sets.push(Map.of_pairs(List.filled_by(years.size, at => (rows[0][at], years[at]))))
    }
  }

  sets
}

// Small enough to weigh every set of dates. Its curves are so narrow that ties matter.
pub const tiny = """
  layer pit
  layer fill over pit
  layer floor over fill
  sample a in pit: 10 CE +- 2 weight 2, 17 CE +- 1
  sample b in pit: 12 CE +- 2
  sample c in floor: 14 CE +- 3
  phase Early: pit
  phase Late: floor
  """

fn bell_height(year: Int, center: Int, deviation: Int) -> F64 {
  (-0.5 * (F64(year - center) / F64(deviation)).powi(2)).exp() / F64(deviation)
}

// The exact chance of each value that `measure` can have, given the dates of a, b and c in `tiny`.
pub fn exact_chances(measure: fn(Int, Int, Int) -> Int) -> Map<Int, F64> {
  var chances = Map<Int, F64>(), total = 0.0
  for c in 0..30 {
    for a in 0..=c {
      for b in 0..=c {
        weight = (2.0 * bell_height(a, 10, 2) + bell_height(a, 17, 1)) * bell_height(b, 12, 2)
          * bell_height(c, 14, 3)
        chances.get_or_insert(measure(a, b, c), 0.0) += weight
        total += weight
      }
    }
  }

  Map.of_pairs(chances.map((value, weight) => (value, weight / total)))
}

// A bounded phase of two stacked layers, with this many samples each, and a pit that's beside them.
// The ground is beneath all of it, and the grave is over only its lower layer.
pub fn camp(count: Int) -> Text {
  var text = """
    layer ground
    layer low over ground
    layer fill over low
    layer high over fill
    layer pit over ground
    layer grave over low
    sample g in ground: 15 CE +- 3
    sample v in grave: 21 CE +- 3
    sample p in pit: 19 CE +- 4
    bounded phase Camp: low high pit
    """
  for i in 0..count {
    text.add("\nsample l{i} in low: 20 CE +- 5\nsample h{i} in high: 21 CE +- 4")
  }

  text
}

fn bell_area(first: Int, last: Int, center: Int, deviation: Int) -> F64 {
  var area = 0.0
  for year in first..=last { area += bell_height(year, center, deviation) }
  area
}

// The exact chance of each value that `measure` can have, given the start and the end of `camp`.
pub fn exact_camp_chances(count: Int, measure: fn(Int, Int) -> Int) -> Map<Int, F64> {
  var chances = Map<Int, F64>(), total = 0.0
  for start in -5..45 {
    for end in start..120 {
      // This adds up the ways in which `latest` is the year of the lower layer's latest sample.
      var stacked = 0.0
      for latest in start..=min(end, 45) {
        low = bell_area(start, latest, 20, 5).powi(count)
          - bell_area(start, latest - 1, 20, 5).powi(count)
        stacked += low * bell_area(latest, min(end, 45), 21, 4).powi(count)
          * bell_area(latest, 45, 21, 3)
      }

      length = F64(end - start)
      weight = bell_area(-5, start, 15, 3) * stacked / (length + 2.0).powi(2 * count)
        * bell_area(start, min(end, 45), 19, 4) / (length + 1.0)
      chances.get_or_insert(measure(start, end), 0.0) += weight
      total += weight
    }
  }

  Map.of_pairs(chances.map((value, weight) => (value, weight / total)))
}

// A bounded phase of one stack, whose layers have this many samples, from the bottom up.
const tower_counts = [1, 3, 2, 1, 4, 1]

pub fn tower() -> Text {
  var text = "bounded phase Tower: L0 L1 L2 L3 L4 L5"
  for at, count in tower_counts {
    text.add("\nlayer L{at}{if at > 0 { " over L{at - 1}" } else { "" }}")
    for i in 0..count { text.add("\nsample s{at}.{i} in L{at}: {20 + at} CE +- 3") }
  }

  text
}

// For each year, the weight of all the ways in which it's the tower's latest date.
fn tower_tops(start: Int) -> Map<Int, F64> {
  var tops = Map.of_pairs([(start, 1.0)])
  for at, count in tower_counts {
    var next = Map<Int, F64>()
    for floor, weight in tops {
      for top in floor..45 {
        ways = bell_area(floor, top, 20 + at, 3).powi(count)
          - bell_area(floor, top - 1, 20 + at, 3).powi(count)
        next.get_or_insert(top, 0.0) += weight * ways
      }
    }

    tops = next
  }

  tops
}

// Like `exact_camp_chances`, for `tower`. K is 6, so H is 4. Nine of its samples go by H.
pub fn exact_tower_chances(measure: fn(Int, Int) -> Int) -> Map<Int, F64> {
  var chances = Map<Int, F64>(), total = 0.0
  for start in 0..35 {
    for top, ways in tower_tops(start) {
      for end in top..60 {
        length = F64(end - start)
        weight = ways / (length + 4.0).powi(9) / (length + 6.0).powi(3)
        chances.get_or_insert(measure(start, end), 0.0) += weight
        total += weight
      }
    }
  }

  Map.of_pairs(chances.map((value, weight) => (value, weight / total)))
}

pub fn decade(low: Int) -> Interval { Interval { low, high: low + 10 } }

// A *sound* finding has nothing to warn of.
pub fn sound_phase(name: Str) -> PhaseFinding {
  PhaseFinding { name, start: decade(10), end: decade(30), dispute: none }
}

pub fn sound_gap(a: Str, b: Str) -> GapFinding {
  GapFinding { between: (a, b), years: decade(15), is_either_way_round: false, is_settled: true }
}

pub fn sound_sample(name: Str) -> SampleFinding {
  SampleFinding {
    name,
    layer: "pit",
    alone: decade(-9),
    narrowed: decade(5),
    log_agreement: 0.0,
    misfit: none,
    is_settled: true,
  }
}

pub fn sound_findings() -> Findings {
  Findings {
    phases: [sound_phase("Camp"), sound_phase("Kiln")],
    gaps: [sound_gap("Camp", "Kiln")],
    samples: [sound_sample("post"), sound_sample("slag")],
  }
}

pub fn dispute_about(about: Str, lowest_seed: u64 = 3, highest_seed: u64 = 1) -> Dispute {
  disagreement = Disagreement { aspect: :mean, r_hat: 1.5, lowest_seed, highest_seed }
  Dispute { about, disagreement }
}
