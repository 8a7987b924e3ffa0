// Accepting a proposal, which is how marks or a tree change once review is open.
import calls { Seen }
import server/backend { Tx }
import ../share/event { Event }
import ../share/review { Stakes }
import ../share/scoring
import ./correction { Correction }
import ./state { State }

// A mutation is one transaction, so nothing can change the table between judging and saving.
export mutation accept(edit db: State, edit tx: Tx, number: Int, seen: Seen<Stakes>) {
  pending = db.correction_to(tx, number, :accept)
  study = db.open_study(tx)
  effect = pending.judge(study, tx.members)
  seen.check_unchanged(pending.stakes(effect))

  subject = pending.proposal.subject
  event: Event = match subject {
    :marks(changes, _) => :changed_marks(number, changes)
    :trees(change) => :changed_trees(number, change.as_of(study))
  }

  // The history's rule needs the effect that was judged to be the one that's saved.
  changed = subject.made_in(study)
  prove if scoring.standings(study) returns was { effect.before == was }
  prove if scoring.standings(changed) returns now { effect.after == now }
  db.put_study(tx, changed, event)
  accepted = Correction { ..pending.closed_as(:accepted, tx.members), final_effect: effect }
  db.put_correction(number, accepted)
  db.add_remark(edit tx, number, :closed(:accepted), "")
  db.supersede(edit tx, event, "See {subject.kind().noun} {number}.")
}
