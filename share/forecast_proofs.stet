// Why counting only the changed traits again gives the same standings as scoring the whole table.
part of forecast

proof fn standings_are_unique(one: [Standing], other: [Standing], study: Study) {
  require scoring.are_standings_of(one, study) and scoring.are_standings_of(other, study)
  claim one == other

  prove every i in 0..one.size { one[i].score == other[i].score }
  prove every i in 0..one.size { one[i].is_leading == other[i].is_leading }
}

// Whether `now` has the marks of `cell`'s trait, but for `mark` in that cell.
spec fn is_column_with(now: Column, matrix: Matrix, cell: Cell, mark: Mark) -> Bool {
  every species: Text {
    now.mark(species)
      == if species == cell.species { mark } else { matrix.mark(Cell { ..cell, species }) }
  }
}

// Whether `now` is `was` with just these marks changed.
spec fn is_matrix_with(now: Matrix, was: Matrix, changes: MarkChanges) -> Bool {
  now.traits == was.traits and every cell: Cell {
    if cell.species == changes.species and changes.by_trait.get(cell.trait_name) is some(shift) {
      now.mark(cell) == shift.to
    } else {
      now.mark(cell) == was.mark(cell)
    }
  }
}

// How far the count of just these traits moves on this tree.
spec fn move_over(traits: [Text], tree: Tree, was: Matrix, now: Matrix) -> Int {
  traits.sum(name => sankoff.count(tree, now.column(name)) - sankoff.count(tree, was.column(name)))
}

spec fn changed_traits(matrix: Matrix, changes: MarkChanges) -> [Text] {
  matrix.traits.filter(name => changes.by_trait.has(name))
}

proof fn only_changed_traits_move(was: Matrix, changes: MarkChanges) {
  claim every now: Matrix, tree: Tree {
    if is_matrix_with(now, was, changes) {
      sankoff.score(tree, now)
        == sankoff.score(tree, was) + move_over(changed_traits(was, changes), tree, was, now)
    }
  } by {
    prove every name in was.traits {
      if is_matrix_with(now, was, changes) and not changes.by_trait.has(name) {
        sankoff.count(tree, now.column(name)) == sankoff.count(tree, was.column(name))
      }
    } by {
      sankoff.same_marks_count_alike(tree, now.column(name), was.column(name))
    }
  }
}

proof fn finds_its_only_trait(matrix: Matrix, changes: MarkChanges, only: Text) {
  require every name: Text { changes.by_trait.has(name) == (name == only) }
  claim if matrix.traits.has(only) and matrix.has_no_repeats() {
    changed_traits(matrix, changes) == [only]
  }
}
