// Checks that a file declares each name once, and names no layer that it doesn't declare.
import ./refusal { Refusal }
import ./syntax { Line }

// Whether no two lines declare the same layer.
pub spec fn declare_once(lines: [Line]) -> Bool {
  every later, line in lines {
    if line.statement is :layer(name, _) {
      every earlier in 0..later { not lines[earlier].declares(name) }
    }
  }
}

// A mistyped name must be refused, since a new layer by that name would silently lose an ordering.
pub fn check_names(lines: [Line]) {
  claim if succeeds { declare_once(lines) }
  claim if fails refusal { refusal is :bad_line(_, _) }

  var declared_on = Map<Text, Int>()
  for count, line in lines {
    invariant every earlier in lines[..count] {
      if earlier.statement is :layer(name, _) { declared_on.has("layer {name}") }
    }

    subject = line.statement.subject()
    if declared_on.get(subject) is some(earlier) {
      fail Refusal.bad_line(line.number, "{subject} is already on line {earlier}")
    }

    declared_on[subject] = line.number
  }

  for line in lines {
    for name in line.statement.layers_named() {
      if not declared_on.has("layer {name}") {
        fail Refusal.bad_line(line.number, "there's no layer {name}")
      }
    }
  }
}
