// A second definition of a score, by Sankoff's method, which only proofs use. It shares no code
// with Fitch's, and the two are proved to agree. Its numbers can't overflow, so claims can add them
// up.
import ./matrix { Cell, Column, Matrix }
import ./tree { Tree, gains_sister }

// The fewest changes on a tree and the branch that leads to it, if the ancestor above had the trait
// or didn't. An unknown mark contradicts neither.
pub spec fn cost(tree: Tree, column: Column, inherited: Bool) -> Int {
  match tree {
    :tip(species) => match column.mark(species) {
      :present => if inherited { 0 } else { 1 }
      :absent => if inherited { 1 } else { 0 }
      :unknown => 0
    }
    :pair(upper, lower) => min(
      cost(upper, column, inherited) + cost(lower, column, inherited),
      cost(upper, column, not inherited) + cost(lower, column, not inherited) + 1,
    )
  }
}

pub spec fn count(tree: Tree, column: Column) -> Int {
  min(cost(tree, column, true), cost(tree, column, false))
}

pub spec fn score(tree: Tree, matrix: Matrix) -> Int {
  matrix.traits.sum(name => count(tree, matrix.column(name)))
}

// ## What can't raise a score

pub proof fn gaps_raise_no_score(tree: Tree, known: Matrix, with_gaps: Matrix) {
  require with_gaps.traits == known.traits
  require every cell: Cell {
    with_gaps.mark(cell) == known.mark(cell) or with_gaps.mark(cell) == :unknown
  }

  claim score(tree, with_gaps) <= score(tree, known)

  prove every name in known.traits {
    count(tree, with_gaps.column(name)) <= count(tree, known.column(name))
  } by {
    gaps_raise_no_cost(tree, known.column(name), with_gaps.column(name))
  }
}

proof fn gaps_raise_no_cost(tree: Tree, known: Column, with_gaps: Column) {
  require every species: Text {
    with_gaps.mark(species) == known.mark(species) or with_gaps.mark(species) == :unknown
  }

  claim cost(tree, with_gaps, true) <= cost(tree, known, true)
  claim cost(tree, with_gaps, false) <= cost(tree, known, false)

  if tree is :pair(upper, lower) {
    gaps_raise_no_cost(upper, known, with_gaps)
    gaps_raise_no_cost(lower, known, with_gaps)
  }
}

// ## What can't change a score

pub proof fn same_marks_count_alike(tree: Tree, one: Column, other: Column) {
  require every species: Text { one.mark(species) == other.mark(species) }
  claim count(tree, one) == count(tree, other)

  gaps_raise_no_cost(tree, one, other)
  gaps_raise_no_cost(tree, other, one)
}

pub proof fn new_trait_adds_nothing(tree: Tree, was: Matrix, now: Matrix, added: Str) {
  require was.is_blank_outside() and not was.traits.has(added)
  require now.traits == was.traits + [added] and identical(now.columns, was.columns)
  claim score(tree, now) == score(tree, was)

  blank_costs_nothing(tree, now.column(added))
}

proof fn blank_costs_nothing(tree: Tree, column: Column) {
  require every species: Text { column.mark(species) == :unknown }
  claim cost(tree, column, true) == 0 and cost(tree, column, false) == 0

  if tree is :pair(upper, lower) {
    blank_costs_nothing(upper, column)
    blank_costs_nothing(lower, column)
  }
}

pub proof fn new_species_adds_nothing(
  tree: Tree,
  grown: Tree,
  was: Matrix,
  now: Matrix,
  sister: Str,
  added: Str,
) {
  require was.is_blank_outside() and not was.species.has(added)
  require now.traits == was.traits and identical(now.columns, was.columns)
  require gains_sister(tree, grown, sister, added)
  claim score(grown, now) == score(tree, was)

  prove every name in was.traits {
    count(grown, now.column(name)) == count(tree, was.column(name))
  } by {
    unknown_sister_costs_nothing(tree, grown, was.column(name), sister, added)
  }
}

proof fn unknown_sister_costs_nothing(
  tree: Tree,
  grown: Tree,
  column: Column,
  sister: Str,
  added: Str,
) {
  require gains_sister(tree, grown, sister, added) and column.mark(added) == :unknown
  claim cost(grown, column, true) == cost(tree, column, true)
  claim cost(grown, column, false) == cost(tree, column, false)

  if tree is :pair(upper, lower) and grown is :pair(grown_upper, grown_lower) {
    unknown_sister_costs_nothing(upper, grown_upper, column, sister, added)
    unknown_sister_costs_nothing(lower, grown_lower, column, sister, added)
  }
}
