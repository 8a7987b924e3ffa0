// Why counting one trait again gives the same standings as scoring the whole table.
part of forecast

proof fn recounts_one_trait(study: Study, corrected: Study, trait_name: Str, changed: Column) {
  require sankoff.differ_in_one_trait(study.matrix, corrected.matrix, trait_name, changed)
  claim every it in study.candidates {
    sankoff.score(it.tree, corrected.matrix)
      == sankoff.score(it.tree, study.matrix)
        - sankoff.count(it.tree, study.matrix.column(trait_name))
        + sankoff.count(it.tree, changed)
  } by {
    sankoff.only_its_trait_is_recounted(
      it.tree, study.matrix, corrected.matrix, trait_name, changed,
    )
  }
}

proof fn standings_are_unique(one: [Standing], other: [Standing], study: Study) {
  require scoring.are_standings_of(one, study) and scoring.are_standings_of(other, study)
  claim one == other

  prove every i in 0..one.size { one[i].score == other[i].score }
  prove every i in 0..one.size { one[i].is_leading == other[i].is_leading }
}
