// What's saved about a correction and its discussion.
import ../share/review { Change, Deed, Note, Specimen, Status, Verdict }
import ../share/scoring { Effect }
import ../share/study { Study }

pub data Proposal {
  author_id: Text,
  at: Moment,
  change: Change,
  specimen: Specimen,
  reasoning: Note,
}

pub data Correction {
  proposal: Proposal,
  status: Status = :open,

  // By reviewer, so that nobody counts twice.
  verdicts: Map<Text, Verdict> = Map(),

  // What it did to the scores when it was accepted. Until then, that's worked out afresh each time.
  final_effect: Effect? = none,
}

// A line in a correction's discussion.
pub data Remark { person_id: Text, at: Moment, deed: Deed, note: Note }

pub fn Correction.approvals(self) -> Int {
  @verdicts.count(
    (reviewer_id, verdict) => verdict == :approve and reviewer_id != @proposal.author_id
  )
}

pub fn Correction.objections(self) -> Int { @verdicts.count((_, verdict) => verdict == :object) }

pub fn Correction.effect_on(self, study: Study) -> Effect {
  scoring.effect(study, @proposal.change.cell, @proposal.change.to)
}
