// Proposing a correction, reviewing it, and closing it one way or another.
import calls
import server/backend { Tx }
import ../share/matrix { Matrix }
import ../share/review { Change, Note, Specimen, Status, Verdict }
import ./correction { Correction, Proposal }
import ./state { State }

// Returns the correction's number.
export mutation propose(
  edit db: State,
  edit tx: Tx,
  change: Change,
  specimen: Specimen,
  reasoning: Note,
) -> Int {
  check_applies(change, db.study_to_correct(tx).matrix)
  proposal = Proposal {
    author_id: tx.user_id,
    at: tx.now,
    change,
    specimen: specimen.trim(),
    reasoning,
  }

  db.add_correction(Correction { proposal })
}

fn check_applies(change: Change, matrix: Matrix) {
  if not matrix.has(change.cell) { fail calls.not_found("That cell isn't in the table.") }
  mark = matrix.mark(change.cell)
  if mark != change.from {
    fail calls.invalid("That mark has just been changed to {mark.name}. Look again.")
  }

  if mark == change.to { fail calls.invalid("That's already marked {mark.name}.") }
}

// A second review takes the place of the person's first, though both stay in the discussion.
export mutation give_verdict(
  edit db: State,
  edit tx: Tx,
  number: Int,
  verdict: Verdict,
  note: Note,
) {
  var reviewed = db.correction_to(tx, number, :review)
  if verdict is :object and note.is_blank() {
    fail calls.invalid("Say why you object.", field: "note")
  }

  reviewed.verdicts[tx.user_id] = verdict
  db.put_correction(number, reviewed)
  db.add_remark(edit tx, number, :reviewed(verdict), note)
}

export mutation comment(edit db: State, edit tx: Tx, number: Int, note: Note) {
  _ = db.correction_to(tx, number, :comment)
  if note.is_blank() {
    fail calls.invalid("Write your comment first.", field: "note")
  }

  db.add_remark(edit tx, number, :commented, note)
}

export mutation withdraw(edit db: State, edit tx: Tx, number: Int) {
  close(edit db, edit tx, number, db.correction_to(tx, number, :withdraw), :withdrawn, "")
}

export mutation decline(edit db: State, edit tx: Tx, number: Int, note: Note) {
  declined = db.correction_to(tx, number, :decline)
  if note.is_blank() {
    fail calls.invalid("Say why you're declining it.", field: "note")
  }

  close(edit db, edit tx, number, declined, :declined, note)
}

fn close(
  edit db: State,
  edit tx: Tx,
  number: Int,
  closing: Correction,
  status: Status,
  note: Note,
) {
  db.put_correction(number, Correction { ..closing, status })
  db.add_remark(edit tx, number, :closed(status), note)
}
