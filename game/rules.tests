const row = Rules { cells: ["a", "b", "c"] }

test "a board needs cells, each with its own name" {
  row.validate()
  expect Rules { cells: [] }.validate() fails :no_cells
  expect Rules { cells: ["a", "b", "a"] }.validate() fails :duplicate_cell("a")
}

test "every kind of rule has to name cells of the board" {
  rules = each(
    Rules { ..row, patterns: [Pattern { cells: ["a", "x"] }] },
    Rules { ..row, flips: [Flip { at: "x", run: ["b"] }] },
    Rules { ..row, flips: [Flip { at: "a", run: ["x"] }] },
    Rules { ..row, flips: [Flip { at: "a", run: ["b"], anchor: "x" }] },
    Rules { ..row, blocks: [Block { cell: "x", neighbor: "a", holds: :any_stone }] },
    Rules { ..row, blocks: [Block { cell: "a", neighbor: "x", holds: :any_stone }] },
    Rules { ..row, start: Map.of_pairs([("x", :first)]) },
  )
  expect rules.validate() fails :unknown_cell("x")
}

test "a flip needs a run, and its cells have to differ" {
  flip = each(
    Flip { at: "a", run: [] },
    Flip { at: "a", run: ["a"] },
    Flip { at: "a", run: ["b"], anchor: "a" },
    Flip { at: "a", run: ["b"], anchor: "b" },
  )
  expect Rules { ..row, flips: [flip] }.validate() fails :malformed_flip(_)
}

test "nobody may have won before the first move" {
  expect Rules { ..row, patterns: [Pattern { cells: [] }] }.validate() fails :empty_pattern

  var rules = Rules { ..row, patterns: [Pattern { cells: ["a"] }] }
  rules.start["a"] = :second
  expect rules.validate() fails :won_at_start(:second)
  rules.patterns[0].only_for = :first
  rules.validate()
}

fn refusal_of(rules: Rules) -> Text? {
  rules.validate() catch error { return "{error}" }
  none
}

test "refused rules say what's wrong with them" {
  expect refusal_of(Rules { cells: [] }) == "the board has no cells"
  expect refusal_of(Rules { cells: ["a", "a"] }) == "two cells are named a"
  expect refusal_of(Rules { ..row, patterns: [Pattern { cells: ["x"] }] })
    == "the board has no cell named x"
  expect refusal_of(Rules { ..row, patterns: [Pattern { cells: [] }] })
    == "a winning pattern has no cells"
  expect refusal_of(Rules { ..row, flips: [Flip { at: "a", run: [] }] })
    == "a flip at a has an empty run, or names a cell twice"

  start: Stones = Map.of_pairs([("a", :second)])
  expect refusal_of(Rules { ..row, patterns: [Pattern { cells: ["a"] }], start })
    == "the second player has won before the first move"
}
