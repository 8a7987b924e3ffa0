import ./examples { small_study }
import ./mark_changes { Shift }
import ./sketch { Sketch }

// What scoring the whole table again gives, with this one mark set directly.
fn in_full(study: Study, cell: Cell, mark: Mark) -> Effect {
  Effect { before: scoring.standings(study), after: scoring.standings(study.with_mark(cell, mark)) }
}

test "a forecast agrees with scoring the whole table again" (marks: [Mark; 16], mark: Mark) {
  var study = small_study()
  cells = study.matrix.cells()
  for i, cell in cells { study.matrix.set(cell, marks[i]) }
  before = scoring.standings(study)
  for cell in cells {
    expect marks_effect(study, before, MarkChanges.setting(study.matrix, cell, mark))
      == in_full(study, cell, mark)
  }
}

test "so do a forecast and the shading on a study of any shape" (sketch: Sketch) {
  study = sketch.study()
  before = scoring.standings(study)
  for cell in study.matrix.cells() {
    effects = Mark.all.map(mark => in_full(study, cell, mark))
    corrections = Mark.all.map(mark => MarkChanges.setting(study.matrix, cell, mark))
    expect corrections.map(it => marks_effect(study, before, it)) == effects
    expect is_decisive(study, before, cell)
      == effects.any(it => scoring.leaders(it.after) != scoring.leaders(before))
  }
}

test "so does a forecast for many marks, and for each alone" (sketch: Sketch, wanted: [Mark?; 5]) {
  study = sketch.study()
  before = scoring.standings(study)
  for species in study.matrix.species {
    var changes = MarkChanges { species, by_trait: Map() }
    for i, name in study.matrix.traits {
      (at, to) = (changes.cell(name), wanted[i] else continue)
      changes.by_trait[name] = Shift { from: study.matrix.mark(at), to }
      alone = in_full(study, at, to).after
      expect moves_of(study, at, to)
        == List.filled_by(alone.size, t => alone[t].score - before[t].score)
    }

    expect marks_effect(study, before, changes) == scoring.marks_effect(study, changes)
  }
}
