// Accepting a correction, which is the only way that a mark changes once review is open.
import calls { Seen }
import server/backend { Tx }
import ../share/review { Stakes }
import ./correction { Correction }
import ./state { State }

// A mutation is one transaction, so nothing can change the table between judging and saving.
export mutation accept(edit db: State, edit tx: Tx, number: Int, seen: Seen<Stakes>) {
  pending = db.correction_to(tx, number, :accept)
  study = db.study_to_correct(tx)
  effect = pending.judge(study, tx.members)
  seen.check_unchanged(pending.stakes(effect))

  change = pending.proposal.change
  db.supersede_rivals(edit tx, change.cell, number)
  db.put_study(tx, study.with_mark(change.cell, change.to), :corrected(number, change))
  accepted = Correction { ..pending.closed_as(:accepted, tx.members), final_effect: effect }
  db.put_correction(number, accepted)
  db.add_remark(edit tx, number, :closed(:accepted), "")
}
