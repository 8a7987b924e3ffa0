// Proposing a correction, reviewing it, and closing it one way or another.
import calls { Seen }
import server/backend { Tx }
import ../share/mark_changes { MarkChanges }
import ../share/matrix { Cell, Mark }
import ../share/review { Change, Note, Specimen, Status, Verdict }
import ../share/visible
import ./correction { Correction, Proposal }
import ./state { State }

// `seen` is the mark as its author saw it. Returns the correction's number.
export mutation propose(
  edit db: State,
  edit tx: Tx,
  cell: Cell,
  seen: Seen<Mark>,
  to: Mark,
  specimen: Specimen,
  reasoning: Note,
) -> Int {
  matrix = db.study_to_correct(tx).matrix
  if not matrix.has(cell) { fail calls.not_found("That cell isn't in the table.") }
  from = matrix.mark(cell)
  seen.check_unchanged(from, message: "That mark has just been changed to {from.name}. Look again.")
  if from == to { fail calls.invalid("That's already marked {from.name}.") }

  cited: Specimen = specimen.trim()
  if not visible.shows_anything(cited) { fail calls.invalid("Cite a specimen.", field: "specimen") }
  db.check_may_post(tx)

  proposal = Proposal {
    author_id: tx.user_id,
    at: tx.now,
    subject: :marks(MarkChanges.only(Change { cell, from, to }), cited),
    reasoning,
  }

  db.add_correction(Correction { proposal })
}

// A second review takes the place of the person's first, though both stay in the discussion.
export mutation give_verdict(
  edit db: State,
  edit tx: Tx,
  number: Int,
  verdict: Verdict,
  note: Note,
) {
  var reviewed = db.correction_to(tx, number, :review)
  if verdict is :object and not visible.shows_anything(note) {
    fail calls.invalid("Say why you object.", field: "note")
  }

  db.check_may_post(tx)
  reviewed.verdicts[tx.user_id] = verdict
  db.put_correction(number, reviewed)
  db.add_remark(edit tx, number, :reviewed(verdict), note)
}

export mutation comment(edit db: State, edit tx: Tx, number: Int, note: Note) {
  _ = db.correction_to(tx, number, :comment)
  if not visible.shows_anything(note) {
    fail calls.invalid("Write your comment first.", field: "note")
  }

  db.check_may_post(tx)
  db.add_remark(edit tx, number, :commented, note)
}

export mutation withdraw(edit db: State, edit tx: Tx, number: Int) {
  close(edit db, edit tx, number, db.correction_to(tx, number, :withdraw), :withdrawn, "")
}

export mutation decline(edit db: State, edit tx: Tx, number: Int, note: Note) {
  declined = db.correction_to(tx, number, :decline)
  if not visible.shows_anything(note) {
    fail calls.invalid("Say why you're declining it.", field: "note")
  }

  close(edit db, edit tx, number, declined, :declined, note)
}

fn close(
  edit db: State,
  edit tx: Tx,
  number: Int,
  closing: Correction,
  status: Status,
  note: Note,
) {
  db.put_correction(number, closing.closed_as(status, tx.members))
  db.add_remark(edit tx, number, :closed(status), note)
}
