// A quicker way to find a change's effect, for a screen that weighs many changes at once. It counts
// only the changed traits or tree again. The server never decides by this, but by scoring.stet, and
// the two are proved to agree. `before` always has to be the study's standings.
part forecast_proofs

import ./fitch
import ./mark_changes { MarkChanges }
import ./matrix { Cell, Column, Mark, Matrix }
import ./sankoff
import ./scoring { Effect, Standing }
import ./study { Study }
import ./tree { Tree }
import ./tree_change { TreeChange }

pub fn marks_effect(study: Study, before: [Standing], changes: MarkChanges) -> Effect {
  claim if scoring.are_standings_of(before, study) and changes.made_in(study) returns corrected {
    result.before == before and scoring.are_standings_of(result.after, corrected)
  }

  recount(study, before, changes, study.matrix.traits.filter(name => changes.by_trait.has(name)))
}

// Whether some correction to this one cell would change the lead.
pub fn is_decisive(study: Study, before: [Standing], cell: Cell) -> Bool {
  spec can_score = every mark in Mark.all {
    scoring.marks_effect(study, MarkChanges.setting(study.matrix, cell, mark)) returns _
  }

  claim if scoring.are_standings_of(before, study)
      and study.matrix.has(cell)
      and study.matrix.has_no_repeats()
      and can_score {
    result == any mark in Mark.all {
      mark != study.matrix.mark(cell)
        and scoring.marks_effect(study, MarkChanges.setting(study.matrix, cell, mark))
          .changes_lead()
    }
  }

  current = study.matrix.mark(cell)
  Mark.all.any(mark => {
    if mark == current { return false }
    changes = MarkChanges.setting(study.matrix, cell, mark)
    proof finds_its_only_trait(study.matrix, changes, cell.trait_name)

    // Shading asks this of every cell, so it names the trait in place of having `marks_effect` look
    // for it. That search would triple the time for a table of 100 traits and few species.
    recount(study, before, changes, [cell.trait_name]).changes_lead()
  })
}

// `traits` has to list those that change. Each is counted by itself, so their moves add up.
fn recount(study: Study, before: [Standing], changes: MarkChanges, traits: [Text]) -> Effect {
  spec can_forecast =
    scoring.are_standings_of(before, study) and traits == changed_traits(study.matrix, changes)
  claim if can_forecast and changes.made_in(study) returns corrected {
    result.before == before and scoring.are_standings_of(result.after, corrected)
  }

  claim if can_forecast and scoring.marks_effect(study, changes) returns in_full {
    result == in_full
  }

  var scores = before.map(it => it.score)
  for done, name in traits {
    invariant scores.size == before.size
    invariant every now: Matrix {
      if can_forecast and is_matrix_with(now, study.matrix, changes) {
        every i, it in study.candidates {
          scores[i] == before[i].score + move_over(traits[..done], it.tree, study.matrix, now)
        }
      }
    }

    moves = moves_of(study, changes.cell(name), changes.by_trait[name].to)
    scores = List.filled_by(scores.size, i => scores[i] + moves[i])
  }

  proof only_changed_traits_move(study.matrix, changes)
  after = scoring.ranked(study.candidates, scores)
  prove if can_forecast and changes.made_in(study) returns corrected {
    scoring.are_standings_of(after, corrected)
  }

  prove if can_forecast and scoring.marks_effect(study, changes) returns in_full {
    before == in_full.before and after == in_full.after
  } by {
    if scoring.marks_effect(study, changes) returns in_full
        and changes.made_in(study) returns corrected {
      standings_are_unique(before, in_full.before, study)
      standings_are_unique(after, in_full.after, corrected)
    }
  }

  Effect { before, after }
}

// How far each tree's score would move if just this one mark changed.
pub fn moves_of(study: Study, cell: Cell, mark: Mark) -> List<Int> {
  claim result.size == study.candidates.size
  claim every now: Column {
    if is_column_with(now, study.matrix, cell, mark) {
      every i, it in study.candidates {
        result[i]
          == sankoff.count(it.tree, now)
            - sankoff.count(it.tree, study.matrix.column(cell.trait_name))
      }
    }
  }

  column = study.matrix.column(cell.trait_name)
  var changed = copy column
  changed.marks[cell.species] = mark
  prove every now: Column, tree: Tree {
    if is_column_with(now, study.matrix, cell, mark) {
      sankoff.count(tree, now) == sankoff.count(tree, changed)
    }
  } by {
    sankoff.same_marks_count_alike(tree, now, changed)
  }

  study.candidates.map(
    it => Int(fitch.fewest_changes(it.tree, changed)) - fitch.fewest_changes(it.tree, column)
  )
}

pub fn tree_effect(study: Study, before: [Standing], change: TreeChange) -> Effect {
  claim if scoring.are_standings_of(before, study) and change.made_in(study) returns changed {
    result.before == before and scoring.are_standings_of(result.after, changed)
  }

  candidates = change.applied_to(study.candidates)
  scores = candidates.map(candidate => match study.candidates.find(candidate) {
    some(at) => before[at].score
    none => scoring.score(candidate.tree, study.matrix)
  })

  Effect { before, after: scoring.ranked(candidates, scores) }
}
