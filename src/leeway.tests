import ./strata { Layer }

// A floor lies over an undated fill and a drain, which both lie over a pit. The kiln stands apart.
fn diamond() -> Strata {
  Strata.of([
    Layer { name: "pit" },
    Layer { name: "fill", below: [0] },
    Layer { name: "drain", below: [0] },
    Layer { name: "floor", below: [1, 2] },
    Layer { name: "kiln" },
  ])
}

fn muddled() -> Dates { [[10, 50], [], [60], [70, 30], [5]] }

test "a ceiling is the earliest date in any layer above" {
  expect ceilings(diamond(), muddled()) == [30, 30, 30, last_year, last_year]
}

test "pushing moves only the dates that are out of order, and no further than it has to" {
  var later = muddled(), earlier = muddled()
  push_later(diamond(), edit later)
  push_earlier(diamond(), edit earlier)
  expect later == [[10, 50], [], [60], [70, 60], [5]]
  expect earlier == [[10, 30], [], [30], [70, 30], [5]]
}
