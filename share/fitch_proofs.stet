// What it means for a count to be exact, said without Fitch's method. `shortest_story` shows that
// the count is enough, and `no_story_is_shorter` that no smaller one is.
part of fitch

// The story has the tree's shape, and contradicts no mark. An unknown mark allows either state.
spec fn explains(story: Story, tree: Tree, column: Column) -> Bool {
  match story {
    :tip(is_present, species) => tree is :tip(name)
      and name == species
      and (if column.mark(species) == :present { is_present })
      and (if column.mark(species) == :absent { not is_present })
    :pair(_, upper, lower) => tree is :pair(upper_tree, lower_tree)
      and explains(upper, upper_tree, column)
      and explains(lower, lower_tree, column)
  }
}

// The number of branches whose two ends differ.
spec fn changes_in(story: Story) -> Int {
  match story {
    :tip(_, _) => 0
    :pair(is_present, upper, lower) => changes_in(upper)
      + changes_in(lower)
      + (if upper.is_present() == is_present { 0 } else { 1 })
      + (if lower.is_present() == is_present { 0 } else { 1 })
  }
}

pub proof fn no_story_is_shorter(story: Story, tree: Tree, column: Column) {
  require explains(story, tree, column)
  claim if fewest_changes(tree, column) returns count { changes_in(story) >= count }

  costs_at_least_its_fit(story, tree, column)
}

// The induction also needs that a root costs more in a state that Fitch's method rules out.
proof fn costs_at_least_its_fit(story: Story, tree: Tree, column: Column) {
  require explains(story, tree, column)
  claim if fit(tree, column) returns best {
    changes_in(story) >= best.changes + (if best.allows(story.is_present()) { 0 } else { 1 })
  }

  if story is :pair(_, upper, lower) and tree is :pair(upper_tree, lower_tree) {
    costs_at_least_its_fit(upper, upper_tree, column)
    costs_at_least_its_fit(lower, lower_tree, column)
  }
}

// The harm to rule out is that a gap in the fossil record counts against a tree. So forgetting any
// of the marks never raises a count, as it could if an unknown mark were read as absent.
pub proof fn gaps_cost_nothing(tree: Tree, known: Column, with_gaps: Column) {
  require every species: Text {
    with_gaps.mark(species) == known.mark(species) or with_gaps.mark(species) == :unknown
  }

  claim if shortest_story(tree, known) returns _ and fewest_changes(tree, with_gaps) returns count {
    count <= fewest_changes(tree, known)
  }

  if shortest_story(tree, known) returns story {
    still_explains(story, tree, known, with_gaps)
    no_story_is_shorter(story, tree, with_gaps)
  }
}

proof fn still_explains(story: Story, tree: Tree, known: Column, with_gaps: Column) {
  require explains(story, tree, known)
  require every species: Text {
    with_gaps.mark(species) == known.mark(species) or with_gaps.mark(species) == :unknown
  }

  claim explains(story, tree, with_gaps)

  if story is :pair(_, upper, lower) and tree is :pair(upper_tree, lower_tree) {
    still_explains(upper, upper_tree, known, with_gaps)
    still_explains(lower, lower_tree, known, with_gaps)
  }
}
