// Undoing a correction that was accepted by mistake.
import calls
import server/backend { Tx }
import ../share/event { Event }
import ../share/review { Note }
import ../share/scoring
import ../share/visible
import ./state { State }

// The correction itself is left as it closed. It's the history that says that it has been undone.
export mutation undo(edit db: State, edit tx: Tx, number: Int, reason: Note) {
  accepted = db.acceptance_to_undo(tx, number)
  study = db.open_study(tx)
  if accepted.obstacle_to_undo(study, tx.now) is some(obstacle) { fail calls.invalid(obstacle) }
  if not visible.shows_anything(reason) {
    fail calls.invalid("Say why you're undoing it.", field: "reason")
  }

  back = accepted.changes.reversed()
  event = Event.undid_marks(number, back, reason)
  changed = back.made_in(study)

  // The rules need the marks to start where the correction left them, and the same trees to lead.
  prove every name, shift in back.by_trait { study.matrix.mark(back.cell(name)) == shift.from }
  prove if scoring.standings(study) returns was and scoring.standings(changed) returns now {
    every i in 0..was.size { was[i].is_leading == now[i].is_leading }
  }

  db.put_study(tx, changed, event)
  db.add_remark(edit tx, number, :closed(:undone), reason)
  db.supersede(edit tx, event, "See correction {number}.")
}
