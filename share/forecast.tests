import ./study { Sketch, small_study }

test "a forecast agrees with scoring the whole table again" (marks: [Mark; 16], mark: Mark) {
  var study = small_study()
  cells = study.matrix.cells()
  for i, cell in cells { study.matrix.set(cell, marks[i]) }
  before = scoring.standings(study)
  for cell in cells {
    expect effect(study, before, cell, mark) == scoring.effect(study, cell, mark)
  }
}

test "so do a forecast and the shading on a study of any shape" (sketch: Sketch) {
  study = sketch.study()
  before = scoring.standings(study)
  for cell in study.matrix.cells() {
    in_full = Mark.all.map(mark => scoring.effect(study, cell, mark))
    expect Mark.all.map(mark => effect(study, before, cell, mark)) == in_full
    expect is_decisive(study, before, cell)
      == in_full.any(it => scoring.leaders(it.after) != scoring.leaders(before))
  }
}
