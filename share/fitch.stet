// Fitch's method, which counts the fewest times that one trait must have been gained or lost on a
// tree. fitch_proofs.stet shows that the count is exact.
part fitch_proofs

import ./matrix { Column }
import ./sankoff
import ./tree { Tree }

// The fewest changes that a tree needs, and the states that its root can have with just that many.
data Fit { changes: Size, may_be_present: Bool, may_be_absent: Bool }
  where may_be_present or may_be_absent

fn Fit.allows(self, is_present: Bool) -> Bool {
  if is_present { @may_be_present } else { @may_be_absent }
}

pub fn fewest_changes(tree: Tree, column: Column) -> Size {
  claim result == sankoff.count(tree, column)

  fit(tree, column).changes
}

fn fit(tree: Tree, column: Column) -> Fit {
  claim every inherited: Bool {
    sankoff.cost(tree, column, inherited)
      == result.changes + (if result.allows(inherited) { 0 } else { 1 })
  }

  match tree {
    :tip(species) => {
      mark = column.mark(species)
      Fit { changes: 0, may_be_present: mark != :absent, may_be_absent: mark != :present }
    }
    :pair(upper, lower) => join(fit(upper, column), fit(lower, column))
  }
}

// An ancestor takes the states that suit both of its descendants. If none does, that costs a
// change.
fn join(upper: Fit, lower: Fit) -> Fit {
  changes = upper.changes + lower.changes
  may_be_present = upper.may_be_present and lower.may_be_present
  may_be_absent = upper.may_be_absent and lower.may_be_absent
  if may_be_present or may_be_absent { return Fit { changes, may_be_present, may_be_absent } }
  Fit { changes: changes + 1, may_be_present: true, may_be_absent: true }
}

// One way that a trait could have evolved. It says whether each species and each ancestor had it.
pub type Story = tip(Bool, Text) | pair(Bool, Story, Story)

pub fn Story.is_present(self) -> Bool {
  match self {
    :tip(is_present, _) | :pair(is_present, _, _) => is_present
  }
}

// Returns one of the stories that have the fewest changes. There may be others that are as short.
pub fn shortest_story(tree: Tree, column: Column) -> Story {
  claim explains(result, tree, column)
  claim changes_in(result) == fewest_changes(tree, column)

  story_below(tree, column, not fit(tree, column).may_be_absent)
}

// A branch keeps the state that it inherits unless that would cost extra changes further down.
fn story_below(tree: Tree, column: Column, inherited: Bool) -> Story {
  claim explains(result, tree, column)
  claim changes_in(result) == fit(tree, column).changes
  claim (result.is_present() == inherited) == fit(tree, column).allows(inherited)

  is_present = if fit(tree, column).allows(inherited) { inherited } else { not inherited }
  match tree {
    :tip(species) => :tip(is_present, species)
    :pair(upper, lower) => :pair(
      is_present,
      story_below(upper, column, is_present),
      story_below(lower, column, is_present),
    )
  }
}
