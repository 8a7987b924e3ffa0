// What can't move a score.
part of scoring

// The harm to rule out is that a gap in the fossil record counts against a tree. So making marks
// unknown never raises a score, as it could if any step on the way read them as absent.
pub proof fn forgetting_raises_no_score(study: Study, changes: MarkChanges) {
  require every _, shift in changes.by_trait { shift.to == :unknown }
  claim if marks_effect(study, changes) returns outcome {
    every i in 0..outcome.before.size { outcome.after[i].score <= outcome.before[i].score }
  }

  if changes.made_in(study) returns forgotten {
    prove every candidate in study.candidates {
      sankoff.score(candidate.tree, forgotten.matrix) <= sankoff.score(candidate.tree, study.matrix)
    } by {
      sankoff.gaps_raise_no_score(candidate.tree, study.matrix, forgotten.matrix)
    }
  }
}
