import ./sketch { Sketch }

test "any tree reads back as it was written" (sketch: Sketch) {
  study = sketch.study()
  for candidate in study.candidates {
    expect newick.read(candidate.written().pairs, study.matrix.species) == candidate.tree
  }
}

test "a species can join any tree, and leave it again" (sketch: Sketch) {
  study = sketch.study()
  for sister in study.matrix.species {
    grown = study.with_species("Rex", sister)
    expect grown.trees_fit_table()
    for i, candidate in grown.candidates {
      expect candidate.tree.without("Rex") == study.candidates[i].tree
    }
  }
}
