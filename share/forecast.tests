import ./examples { small_study }
import ./mark_changes { Shift }
import ./sketch { Sketch }

test "a forecast agrees with scoring the whole table again" (marks: [Mark; 16], mark: Mark) {
  var study = small_study()
  cells = study.matrix.cells()
  for i, cell in cells { study.matrix.set(cell, marks[i]) }
  before = scoring.standings(study)
  for cell in cells {
    expect effect(study, before, cell, mark) == scoring.effect(study, cell, mark)
  }
}

test "so do a forecast and the shading on a study of any shape" (sketch: Sketch) {
  study = sketch.study()
  before = scoring.standings(study)
  for cell in study.matrix.cells() {
    in_full = Mark.all.map(mark => scoring.effect(study, cell, mark))
    expect Mark.all.map(mark => effect(study, before, cell, mark)) == in_full
    expect is_decisive(study, before, cell)
      == in_full.any(it => scoring.leaders(it.after) != scoring.leaders(before))
  }
}

test "so does a forecast for many marks, and for each alone" (sketch: Sketch, wanted: [Mark?; 5]) {
  study = sketch.study()
  before = scoring.standings(study)
  for species in study.matrix.species {
    var changes = MarkChanges { species, by_trait: Map() }
    for i, name in study.matrix.traits {
      (at, to) = (changes.cell(name), wanted[i] else continue)
      changes.by_trait[name] = Shift { from: study.matrix.mark(at), to }
      for t, alone in scoring.effect(study, at, to).after {
        expect move_of(study.candidates[t].tree, study.matrix, at, to)
          == alone.score - before[t].score
      }
    }

    expect marks_effect(study, before, changes) == scoring.marks_effect(study, changes)
  }
}
