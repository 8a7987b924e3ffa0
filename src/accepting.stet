// Accepting a correction, which is the only way that a mark changes once review is open.
import calls { Seen }
import server/backend { Tx }
import ../share/matrix { Cell }
import ../share/review { Stakes }
import ./correction { Correction }
import ./state { State }

// A mutation is one transaction, so nothing can change the table between judging and saving.
export mutation accept(edit db: State, edit tx: Tx, number: Int, seen: Seen<Stakes>) {
  pending = db.correction_to(tx, number, :accept)
  study = db.study_in(tx)
  effect = pending.judge(study)
  seen.check_unchanged(pending.stakes(effect))

  change = pending.proposal.change
  db.put_study(study.with_mark(change.cell, change.to))
  db.put_correction(number, Correction { ..pending, status: :accepted, final_effect: effect })
  db.add_remark(edit tx, number, :closed(:accepted), "")
  supersede_rivals(edit db, edit tx, change.cell, number)
}

// The other corrections to this cell were argued against a mark that's no longer there.
fn supersede_rivals(edit db: State, edit tx: Tx, cell: Cell, accepted_number: Int) {
  for number in db.open_numbers() {
    rival = db.correction_to(tx, number, :comment)
    if rival.proposal.change.cell != cell { continue }
    db.put_correction(number, Correction { ..rival, status: :superseded })
    db.add_remark(edit tx, number, :closed(:superseded), "See correction {accepted_number}.")
  }
}
