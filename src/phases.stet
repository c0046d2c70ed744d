// A site's phases, and which of them are bounded.
import ./refusal { Refusal }
import ./strata { Layer }

// A bounded phase has a start and an end of its own. The chains take those phases by their numbers,
// which go from the bottom up, and so don't depend on how they're listed.
pub type Kind = ordinary | bounded(number: Size)

// `layers` has positions in the site's strata.
pub data Phase { name: Text, layers: List<Int>, kind: Kind = :ordinary }

pub fn Phase.is_bounded(self) -> Bool { @kind is :bounded(_) }

// A phase as its line gives it. A bounded one can't be numbered until the others are known.
pub data Draft { line_number: Int, name: Text, layers: List<Int>, is_bounded: Bool }

const min_bounded_samples = 5

pub fn check_bounded(drafts: [Draft], layers: [Layer]) {
  claim if fails refusal { refusal is :bad_line(_, _) }

  var owners = Map<Int, Text>()
  for draft in drafts {
    if not draft.is_bounded { continue }
    own = Set.of(draft.layers).keys()
    if own.sum(at => layers[at].samples.size) < min_bounded_samples {
      problem = "bounded phase {draft.name} needs at least {min_bounded_samples} samples"
      fail Refusal.bad_line(draft.line_number, problem)
    }

    for at in own {
      if owners.get(at) is some(owner) {
        problem = "layer {layers[at].name} is already in bounded phase {owner}"
        fail Refusal.bad_line(draft.line_number, problem)
      }

      owners[at] = draft.name
    }
  }
}

// Whether `bounded` has just the phases that are bounded, each at its number.
pub spec fn are_by_number(bounded: [Phase], phases: [Phase]) -> Bool {
  bounded.size == phases.count(phase => phase.is_bounded())
    and (every phase in bounded { phase.is_bounded() and phases.has(phase) })
    and every phase in phases {
      if phase.kind is :bounded(number) { number < bounded.size and bounded[number] == phase }
    }
}

// Returns all of the phases as they're listed, and the bounded ones by their numbers.
pub fn numbered(drafts: [Draft]) -> (List<Phase>, List<Phase>) {
  claim are_by_number(result.1, result.0)
  claim result.0.size == drafts.size and every at, phase in result.0 {
    phase.name == drafts[at].name
      and phase.layers == drafts[at].layers
      and phase.is_bounded() == drafts[at].is_bounded
  }

  // Bounded phases share no layers, so none tie.
  bottom_up = drafts
    .filter(draft => draft.is_bounded)
    .sorted_by(draft => draft.layers.min() else panic("a phase has layers"))
  listed = drafts.map(draft => draft.phase(bottom_up))
  proof as_many_are_bounded(drafts, listed)
  (listed, bottom_up.map(draft => draft.phase(bottom_up)))
}

fn Draft.phase(self, bounded: [Draft]) -> Phase {
  kind: Kind = if bounded.find(self) is some(number) { :bounded(number) } else { :ordinary }
  Phase { name: @name, layers: @layers, kind }
}

proof fn as_many_are_bounded(drafts: [Draft], phases: [Phase]) {
  require phases.size == drafts.size,
    every at, phase in phases { phase.is_bounded() == drafts[at].is_bounded }
  claim phases.count(phase => phase.is_bounded()) == drafts.count(draft => draft.is_bounded)
  decreases drafts.size

  if drafts.size > 0 {
    as_many_are_bounded(drafts[..drafts.size - 1], phases[..phases.size - 1])
  }
}
