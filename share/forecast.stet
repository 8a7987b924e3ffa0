// A quicker way to find a change's effect, for a screen that weighs many changes at once. It counts
// only the one trait again. The server never decides by this.
import ./fitch
import ./matrix { Cell, Mark }
import ./scoring { Effect, Standing }
import ./study { Study }

// `before` has to be the study's standings, and the cell has to be in its table.
pub fn effect(study: Study, before: [Standing], cell: Cell, mark: Mark) -> Effect {
  column = study.matrix.column(cell.trait_name)
  var changed = copy column
  changed.marks[cell.species] = mark
  scores = List.filled_by(before.size, i => {
    tree = study.candidates[i].tree
    before[i].score - fitch.fewest_changes(tree, column) + fitch.fewest_changes(tree, changed)
  })

  Effect { before, after: scoring.ranked(study.candidates, scores) }
}

// Whether some correction to this one cell would change the lead.
pub fn is_decisive(study: Study, standings: [Standing], cell: Cell) -> Bool {
  current = study.matrix.mark(cell)
  Mark.all.any(mark => mark != current and effect(study, standings, cell, mark).changes_lead())
}
