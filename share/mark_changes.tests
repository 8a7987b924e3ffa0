import ./examples { cell, small_study, together }

fn found(species: Str, traits: [Text]) -> MarkChanges {
  together(traits.map(name => Change { cell: cell(species, name), from: :unknown, to: :present }))
}

test "each of the marks changes, and no other" {
  expect found("Dilong", ["Claws", "Crest"]).made_in(small_study())
    == small_study()
      .with_mark(cell("Dilong", "Crest"), :present)
      .with_mark(cell("Dilong", "Claws"), :present)
}

test "a mark is shared only if both its species and its trait are" {
  both = found("Dilong", ["Crest", "Claws"])
  expect both.shares_a_mark_with(found("Dilong", ["Beak", "Claws"]))
  expect not both.shares_a_mark_with(found("Dilong", ["Beak", "Wings"]))
  expect not both.shares_a_mark_with(found("Yi", ["Crest", "Claws"]))
}
