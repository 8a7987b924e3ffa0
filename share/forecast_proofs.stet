// Why counting only the changed traits again gives the same standings as scoring the whole table.
part of forecast

proof fn recounts_one_trait(study: Study, corrected: Study, trait_name: Str, changed: Column) {
  require sankoff.differ_in_one_trait(study.matrix, corrected.matrix, trait_name, changed)
  claim every it in study.candidates {
    sankoff.score(it.tree, corrected.matrix)
      == sankoff.score(it.tree, study.matrix)
        - sankoff.count(it.tree, study.matrix.column(trait_name))
        + sankoff.count(it.tree, changed)
  } by {
    sankoff.only_its_trait_is_recounted(
      it.tree, study.matrix, corrected.matrix, trait_name, changed,
    )
  }
}

proof fn standings_are_unique(one: [Standing], other: [Standing], study: Study) {
  require scoring.are_standings_of(one, study) and scoring.are_standings_of(other, study)
  claim one == other

  prove every i in 0..one.size { one[i].score == other[i].score }
  prove every i in 0..one.size { one[i].is_leading == other[i].is_leading }
}

// Whether `now` has the marks of `cell`'s trait, but for `mark` in that cell.
spec fn is_column_with(now: Column, matrix: Matrix, cell: Cell, mark: Mark) -> Bool {
  every species: Text {
    now.mark(species)
      == if species == cell.species { mark } else { matrix.mark(Cell { ..cell, species }) }
  }
}

// Whether `now` is `was` with just these marks changed.
spec fn is_matrix_with(now: Matrix, was: Matrix, changes: MarkChanges) -> Bool {
  now.traits == was.traits and every cell: Cell {
    if cell.species == changes.species and changes.by_trait.get(cell.trait_name) is some(shift) {
      now.mark(cell) == shift.to
    } else {
      now.mark(cell) == was.mark(cell)
    }
  }
}

proof fn other_traits_count_alike(tree: Tree, was: Matrix, changes: MarkChanges, name: Str) {
  claim every now: Matrix {
    if is_matrix_with(now, was, changes) and not changes.by_trait.has(name) {
      sankoff.count(tree, now.column(name)) == sankoff.count(tree, was.column(name))
    }
  } by {
    sankoff.same_marks_count_alike(tree, now.column(name), was.column(name))
  }
}
