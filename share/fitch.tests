import ./matrix { Mark }

// The species are named 0, 1, 2 and so on.
fn column_of(marks: [Mark]) -> Column {
  var column = Column {}
  for i, mark in marks { column.marks["{i}"] = mark }
  column
}

fn two_pairs() -> Tree {
  :pair(:pair(:tip("0"), :tip("1")), :pair(:tip("2"), :tip("3")))
}

test "a trait that sisters share arose once, and one that cousins share arose twice" {
  expect fewest_changes(two_pairs(), column_of([:present, :present, :absent, :absent])) == 1
  expect fewest_changes(two_pairs(), column_of([:present, :absent, :present, :absent])) == 2
}

test "an unknown mark is neither absent nor present" {
  expect fewest_changes(two_pairs(), column_of([:present, :unknown, :present, :unknown])) == 0
  expect fewest_changes(two_pairs(), column_of([:absent, :unknown, :absent, :unknown])) == 0
  expect fewest_changes(two_pairs(), column_of([:present, :unknown, :unknown, :absent])) == 1
  expect fewest_changes(two_pairs(), column_of([])) == 0
}

// Joins neighbors, at the places that `joins` picks, until one tree is left.
fn tree_of(joins: [u8]) -> Tree {
  var parts = List.filled_by(joins.size + 1, i => Tree.tip("{i}"))
  for pick in joins {
    at = Int(pick) % (parts.size - 1)
    lower = parts.remove(at + 1)
    parts[at] = :pair(parts[at], lower)
  }

  parts[0]
}

// Lists the root's state and the number of changes for every way of filling in the tree.
fn every_outcome(tree: Tree, column: Column) -> List<(Bool, Int)> {
  match tree {
    :tip(species) => match column.mark(species) {
      :present => [(true, 0)]
      :absent => [(false, 0)]
      :unknown => [(true, 0), (false, 0)]
    }
    :pair(upper, lower) => {
      var outcomes = List<(Bool, Int)>()
      lower_outcomes = every_outcome(lower, column)
      for a in every_outcome(upper, column) {
        for b in lower_outcomes {
          for root in [true, false] {
            outcomes.push((root, a.1 + b.1 + [a.0, b.0].count(child => child != root)))
          }
        }
      }

      outcomes
    }
  }
}

test "the count is the least of all the ways to fill in a tree" (joins: [u8; 5], marks: [Mark; 6]) {
  (tree, column) = (tree_of(joins), column_of(marks))
  expect every_outcome(tree, column).map(it => it.1).min() == fewest_changes(tree, column)
}
