// A quicker way to find a change's effect, for a screen that weighs many changes at once. It counts
// only the changed traits or tree again. The server never decides by this.
part forecast_proofs

import ./fitch
import ./mark_changes { MarkChanges }
import ./matrix { Cell, Column, Mark, Matrix }
import ./sankoff
import ./scoring { Effect, Standing }
import ./study { Study }
import ./tree { Tree }
import ./tree_change { TreeChange }

// `before` has to be the study's standings, and the cell has to be in its table.
spec fn can_forecast(study: Study, before: [Standing], cell: Cell) -> Bool {
  scoring.are_standings_of(before, study)
    and study.matrix.has(cell)
    and study.matrix.has_no_repeats()
}

pub fn effect(study: Study, before: [Standing], cell: Cell, mark: Mark) -> Effect {
  claim if can_forecast(study, before, cell) and scoring.effect(study, cell, mark) returns in_full {
    result == in_full
  }

  column = study.matrix.column(cell.trait_name)
  var changed = copy column
  changed.marks[cell.species] = mark
  scores = List.filled_by(before.size, i => {
    tree = study.candidates[i].tree
    before[i].score - fitch.fewest_changes(tree, column) + fitch.fewest_changes(tree, changed)
  })

  after = scoring.ranked(study.candidates, scores)
  prove if can_forecast(study, before, cell) and study.with_mark(cell, mark) returns corrected {
    scoring.are_standings_of(after, corrected)
  } by {
    if study.with_mark(cell, mark) returns corrected {
      recounts_one_trait(study, corrected, cell.trait_name, changed)
    }
  }

  prove if can_forecast(study, before, cell) and scoring.effect(study, cell, mark) returns in_full {
    before == in_full.before and after == in_full.after
  } by {
    if scoring.effect(study, cell, mark) returns in_full
        and study.with_mark(cell, mark) returns corrected {
      standings_are_unique(before, in_full.before, study)
      standings_are_unique(after, in_full.after, corrected)
    }
  }

  Effect { before, after }
}

// How far this tree's score would move if just this one mark changed.
pub fn move_of(tree: Tree, matrix: Matrix, cell: Cell, mark: Mark) -> Int {
  claim every now: Column {
    if is_column_with(now, matrix, cell, mark) {
      result == sankoff.count(tree, now) - sankoff.count(tree, matrix.column(cell.trait_name))
    }
  }

  column = matrix.column(cell.trait_name)
  var changed = copy column
  changed.marks[cell.species] = mark
  prove every now: Column {
    if is_column_with(now, matrix, cell, mark) {
      sankoff.count(tree, now) == sankoff.count(tree, changed)
    }
  } by {
    sankoff.same_marks_count_alike(tree, now, changed)
  }

  Int(fitch.fewest_changes(tree, changed)) - fitch.fewest_changes(tree, column)
}

// Each trait is counted by itself, so the marks' moves add up.
pub fn marks_effect(study: Study, before: [Standing], changes: MarkChanges) -> Effect {
  claim if scoring.are_standings_of(before, study) and changes.made_in(study) returns corrected {
    result.before == before and scoring.are_standings_of(result.after, corrected)
  }

  scores = List.filled_by(before.size, i => {
    before[i].score + total_move(study.candidates[i].tree, study.matrix, changes)
  })

  Effect { before, after: scoring.ranked(study.candidates, scores) }
}

fn total_move(tree: Tree, matrix: Matrix, changes: MarkChanges) -> Int {
  claim every now: Matrix {
    if is_matrix_with(now, matrix, changes) {
      result == sankoff.score(tree, now) - sankoff.score(tree, matrix)
    }
  }

  matrix.traits.sum(name => move_for(tree, matrix, changes, name))
}

fn move_for(tree: Tree, matrix: Matrix, changes: MarkChanges, trait_name: Str) -> Int {
  claim every now: Matrix {
    if is_matrix_with(now, matrix, changes) {
      result
        == sankoff.count(tree, now.column(trait_name))
          - sankoff.count(tree, matrix.column(trait_name))
    }
  }

  proof other_traits_count_alike(tree, matrix, changes, trait_name)
  shift = changes.by_trait.get(trait_name) else return 0
  move_of(tree, matrix, changes.cell(trait_name), shift.to)
}

pub fn tree_effect(study: Study, before: [Standing], change: TreeChange) -> Effect {
  claim if scoring.are_standings_of(before, study) and change.made_in(study) returns changed {
    result.before == before and scoring.are_standings_of(result.after, changed)
  }

  candidates = change.applied_to(study.candidates)
  scores = candidates.map(candidate => match study.candidates.find(candidate) {
    some(at) => before[at].score
    none => scoring.score(candidate.tree, study.matrix)
  })

  Effect { before, after: scoring.ranked(candidates, scores) }
}

// Whether some correction to this one cell would change the lead.
pub fn is_decisive(study: Study, standings: [Standing], cell: Cell) -> Bool {
  spec can_score = every mark in Mark.all { scoring.effect(study, cell, mark) returns _ }
  claim if can_forecast(study, standings, cell) and can_score {
    result == any mark in Mark.all {
      mark != study.matrix.mark(cell) and scoring.effect(study, cell, mark).changes_lead()
    }
  }

  current = study.matrix.mark(cell)
  Mark.all.any(mark => mark != current and effect(study, standings, cell, mark).changes_lead())
}
