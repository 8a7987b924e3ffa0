import ./study { small_study }

test "a forecast agrees with scoring the whole table again" (marks: [Mark; 16], mark: Mark) {
  var study = small_study()
  cells = study.matrix.cells()
  for i, cell in cells { study.matrix.set(cell, marks[i]) }
  before = scoring.standings(study)
  for cell in cells {
    expect effect(study, before, cell, mark) == scoring.effect(study, cell, mark)
  }
}
