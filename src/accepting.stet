// Accepting a proposal, which is how marks or a tree change once review is open.
import calls { Seen }
import server/backend { Tx }
import ../share/event { Event }
import ../share/review { Stakes }
import ./correction { Correction }
import ./state { State }

// A mutation is one transaction, so nothing can change the table between judging and saving.
export mutation accept(edit db: State, edit tx: Tx, number: Int, seen: Seen<Stakes>) {
  pending = db.correction_to(tx, number, :accept)
  study = db.study_to_correct(tx)
  effect = pending.judge(study, tx.members)
  seen.check_unchanged(pending.stakes(effect))

  subject = pending.proposal.subject
  event: Event = match subject {
    :marks(changes, _) => :changed_marks(number, changes)
    :trees(change) => :changed_trees(number, change.as_of(study))
  }

  db.put_study(tx, subject.made_in(study), event)
  accepted = Correction { ..pending.closed_as(:accepted, tx.members), final_effect: effect }
  db.put_correction(number, accepted)
  db.add_remark(edit tx, number, :closed(:accepted), "")
  db.supersede(edit tx, event, "See {subject.noun()} {number}.")
}
