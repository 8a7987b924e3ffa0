// Proposing a correction, reviewing it, and closing it one way or another.
import calls { Seen }
import server/backend { Tx }
import ../share/mark_changes { MarkChanges }
import ../share/matrix { Cell, Mark, Matrix }
import ../share/review { Change, Note, Specimen, Status, Verdict }
import ../share/visible
import ./correction { Correction, Proposal }
import ./state { State }

// `stopped` has the marks that have changed since the author saw them, by trait, as they are now.
pub type Outcome = proposed(number: Int) | stopped(Map<Text, Mark>)

// Each `from` is the mark as its author saw it. If any has changed, nothing is saved. That isn't a
// refusal, since the form needs to know which marks its author has been told about.
export mutation propose_marks(
  edit db: State,
  edit tx: Tx,
  written: MarkChanges,
  specimen: Specimen,
  reasoning: Note,
) -> Outcome {
  stale = stale_marks(db.open_study(tx).matrix, written)
  if not stale.is_empty() { return :stopped(stale) }
  number = save_correction(edit db, tx, written, specimen, reasoning)
    else fail calls.invalid("That would change nothing. Set a new mark first.")
  :proposed(number)
}

// This is `propose_marks` for a mark's own dialog, and differs only in its answers. That dialog has
// no entries to keep, so a stale mark is an ordinary refusal, and it can say what the mark is.
export mutation propose(
  edit db: State,
  edit tx: Tx,
  cell: Cell,
  seen: Seen<Mark>,
  to: Mark,
  specimen: Specimen,
  reasoning: Note,
) -> Int {
  written = MarkChanges.only(Change { cell, from: seen.value, to })
  if stale_marks(db.open_study(tx).matrix, written).get(cell.trait_name) is some(now) {
    seen.check_unchanged(now, message: "That mark has just been changed to {now.name}. Look again.")
  }

  save_correction(edit db, tx, written, specimen, reasoning)
    else fail calls.invalid("That's already marked {to.name}.")
}

// Those of the marks that aren't what their author saw, by trait, as they are now.
fn stale_marks(matrix: Matrix, written: MarkChanges) -> Map<Text, Mark> {
  claim if succeeds {
    every name, shift in written.by_trait {
      matrix.has(written.cell(name))
        and (matrix.mark(written.cell(name)) == shift.from
          or result.get(name) == matrix.mark(written.cell(name)))
    }
  }

  var stale = Map<Text, Mark>()
  for name, shift in written.by_trait {
    cell = written.cell(name)
    if not matrix.has(cell) { fail calls.not_found("That cell isn't in the table.") }
    if matrix.mark(cell) != shift.from { stale[name] = matrix.mark(cell) }
  }

  stale
}

// Returns the correction's number, or none if none of its marks would change.
fn save_correction(
  edit db: State,
  tx: Tx,
  written: MarkChanges,
  specimen: Specimen,
  reasoning: Note,
) -> Int? {
  by_trait = written.by_trait.filter((_, shift) => shift.to != shift.from)
  if by_trait.is_empty() { return none }
  cited = citation(specimen) else fail calls.invalid("Cite a specimen.", field: "specimen")
  db.check_may_post(tx)
  proposal = Proposal {
    author_id: tx.user_id,
    at: tx.now,
    subject: :marks(MarkChanges { ..written, by_trait }, cited),
    reasoning,
  }

  db.add_correction(Correction { proposal })
}

// The specimen without the spaces around it, or none if nothing in it can be seen.
fn citation(typed: Specimen) -> Specimen? {
  trimmed = typed.trim()
  if visible.shows_anything(trimmed) { Specimen.of(trimmed) } else { none }
}

// A second review takes the place of the person's first, though both stay in the discussion.
export mutation give_verdict(
  edit db: State,
  edit tx: Tx,
  number: Int,
  verdict: Verdict,
  note: Note,
) {
  var reviewed = db.correction_to(tx, number, :review)
  if verdict is :object and not visible.shows_anything(note) {
    fail calls.invalid("Say why you object.", field: "note")
  }

  db.check_may_post(tx)
  reviewed.verdicts[tx.user_id] = verdict
  db.put_correction(number, reviewed)
  db.add_remark(edit tx, number, :reviewed(verdict), note)
}

export mutation comment(edit db: State, edit tx: Tx, number: Int, note: Note) {
  _ = db.correction_to(tx, number, :comment)
  if not visible.shows_anything(note) {
    fail calls.invalid("Write your comment first.", field: "note")
  }

  db.check_may_post(tx)
  db.add_remark(edit tx, number, :commented, note)
}

export mutation withdraw(edit db: State, edit tx: Tx, number: Int) {
  close(edit db, edit tx, number, db.correction_to(tx, number, :withdraw), :withdrawn, "")
}

export mutation decline(edit db: State, edit tx: Tx, number: Int, note: Note) {
  declined = db.correction_to(tx, number, :decline)
  if not visible.shows_anything(note) {
    fail calls.invalid("Say why you're declining it.", field: "note")
  }

  close(edit db, edit tx, number, declined, :declined, note)
}

fn close(
  edit db: State,
  edit tx: Tx,
  number: Int,
  closing: Correction,
  status: Status,
  note: Note,
) {
  db.put_correction(number, closing.closed_as(status, tx.members))
  db.add_remark(edit tx, number, :closed(status), note)
}
