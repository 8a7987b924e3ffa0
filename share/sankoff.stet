// A second definition of a score, by Sankoff's method, which only proofs use. It shares no code
// with Fitch's, and the two are proved to agree. Its numbers can't overflow, so claims can add them
// up.
import ./matrix { Cell, Column, Matrix }
import ./tree { Tree }

// The fewest changes on a tree and the branch that leads to it, if the ancestor above had the trait
// or didn't. An unknown mark contradicts neither.
pub spec fn cost(tree: Tree, column: Column, inherited: Bool) -> Int {
  match tree {
    :tip(species) => match column.mark(species) {
      :present => if inherited { 0 } else { 1 }
      :absent => if inherited { 1 } else { 0 }
      :unknown => 0
    }
    :pair(upper, lower) => min(
      cost(upper, column, inherited) + cost(lower, column, inherited),
      cost(upper, column, not inherited) + cost(lower, column, not inherited) + 1,
    )
  }
}

pub spec fn count(tree: Tree, column: Column) -> Int {
  min(cost(tree, column, true), cost(tree, column, false))
}

pub spec fn score(tree: Tree, matrix: Matrix) -> Int {
  matrix.traits.sum(name => count(tree, matrix.column(name)))
}

// ## What can't raise a score

pub proof fn gaps_raise_no_score(tree: Tree, known: Matrix, with_gaps: Matrix) {
  require with_gaps.traits == known.traits
  require every cell: Cell {
    with_gaps.mark(cell) == known.mark(cell) or with_gaps.mark(cell) == :unknown
  }

  claim score(tree, with_gaps) <= score(tree, known)

  prove every name in known.traits {
    count(tree, with_gaps.column(name)) <= count(tree, known.column(name))
  } by {
    gaps_raise_no_cost(tree, known.column(name), with_gaps.column(name))
  }
}

proof fn gaps_raise_no_cost(tree: Tree, known: Column, with_gaps: Column) {
  require every species: Text {
    with_gaps.mark(species) == known.mark(species) or with_gaps.mark(species) == :unknown
  }

  claim cost(tree, with_gaps, true) <= cost(tree, known, true)
  claim cost(tree, with_gaps, false) <= cost(tree, known, false)

  if tree is :pair(upper, lower) {
    gaps_raise_no_cost(upper, known, with_gaps)
    gaps_raise_no_cost(lower, known, with_gaps)
  }
}
