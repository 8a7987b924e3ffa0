// Proposing a correction, reviewing it, and closing it one way or another.
import calls { Seen }
import server/backend { Tx }
import ../share/mark_changes { MarkChanges }
import ../share/matrix { Cell, Mark }
import ../share/review { Change, Note, Specimen, Status, Verdict }
import ../share/visible
import ./correction { Correction, Proposal }
import ./state { State }

// `seen` is the mark as its author saw it. Returns the correction's number.
export mutation propose(
  edit db: State,
  edit tx: Tx,
  cell: Cell,
  seen: Seen<Mark>,
  to: Mark,
  specimen: Specimen,
  reasoning: Note,
) -> Int {
  matrix = db.study_to_correct(tx).matrix
  if not matrix.has(cell) { fail calls.not_found("That cell isn't in the table.") }
  from = matrix.mark(cell)
  seen.check_unchanged(from, message: "That mark has just been changed to {from.name}. Look again.")
  if from == to { fail calls.invalid("That's already marked {from.name}.") }
  add(edit db, tx, MarkChanges.only(Change { cell, from, to }), specimen, reasoning)
}

// `stopped` has the marks that have changed since the author saw them, by trait, as they are now.
pub type Outcome = proposed(number: Int) | stopped(Map<Text, Mark>)

// Each `from` is the mark as its author saw it. If any has changed, nothing is saved. That isn't a
// refusal, since the form needs to know which marks its author has been told about.
export mutation propose_marks(
  edit db: State,
  edit tx: Tx,
  written: MarkChanges,
  specimen: Specimen,
  reasoning: Note,
) -> Outcome {
  matrix = db.study_to_correct(tx).matrix
  if written.by_trait.any((name, _) => not matrix.has(written.cell(name))) {
    fail calls.not_found("That cell isn't in the table.")
  }

  stale = written.by_trait.filter((name, shift) => matrix.mark(written.cell(name)) != shift.from)
  if not stale.is_empty() {
    return :stopped(Map.of(stale.keys(), name => (name, matrix.mark(written.cell(name)))))
  }

  by_trait = written.by_trait.filter((_, shift) => shift.to != shift.from)
  if by_trait.is_empty() {
    fail calls.invalid("That would change nothing. Set a new mark first.")
  }

  :proposed(add(edit db, tx, MarkChanges { ..written, by_trait }, specimen, reasoning))
}

fn add(edit db: State, tx: Tx, changes: MarkChanges, specimen: Specimen, reasoning: Note) -> Int {
  cited: Specimen = specimen.trim()
  if not visible.shows_anything(cited) { fail calls.invalid("Cite a specimen.", field: "specimen") }
  db.check_may_post(tx)

  proposal = Proposal {
    author_id: tx.user_id,
    at: tx.now,
    subject: :marks(changes, cited),
    reasoning,
  }

  db.add_correction(Correction { proposal })
}

// A second review takes the place of the person's first, though both stay in the discussion.
export mutation give_verdict(
  edit db: State,
  edit tx: Tx,
  number: Int,
  verdict: Verdict,
  note: Note,
) {
  var reviewed = db.correction_to(tx, number, :review)
  if verdict is :object and not visible.shows_anything(note) {
    fail calls.invalid("Say why you object.", field: "note")
  }

  db.check_may_post(tx)
  reviewed.verdicts[tx.user_id] = verdict
  db.put_correction(number, reviewed)
  db.add_remark(edit tx, number, :reviewed(verdict), note)
}

export mutation comment(edit db: State, edit tx: Tx, number: Int, note: Note) {
  _ = db.correction_to(tx, number, :comment)
  if not visible.shows_anything(note) {
    fail calls.invalid("Write your comment first.", field: "note")
  }

  db.check_may_post(tx)
  db.add_remark(edit tx, number, :commented, note)
}

export mutation withdraw(edit db: State, edit tx: Tx, number: Int) {
  close(edit db, edit tx, number, db.correction_to(tx, number, :withdraw), :withdrawn, "")
}

export mutation decline(edit db: State, edit tx: Tx, number: Int, note: Note) {
  declined = db.correction_to(tx, number, :decline)
  if not visible.shows_anything(note) {
    fail calls.invalid("Say why you're declining it.", field: "note")
  }

  close(edit db, edit tx, number, declined, :declined, note)
}

fn close(
  edit db: State,
  edit tx: Tx,
  number: Int,
  closing: Correction,
  status: Status,
  note: Note,
) {
  db.put_correction(number, closing.closed_as(status, tx.members))
  db.add_remark(edit tx, number, :closed(status), note)
}
