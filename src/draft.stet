// The lead enters the table as a draft, and then opens it for review. After that, none of these
// mutations work, and a mark changes only by a correction.
import calls { Seen }
import server/backend { Tx }
import ../share/matrix { Cell, Mark }
import ../share/sheet
import ../share/study { Study }
import ../share/visible
import ./sample
import ./state { State }

export mutation load_sample(edit db: State, edit tx: Tx) {
  if not db.draft_to_edit(tx).matrix.species.is_empty() {
    fail calls.invalid("The sample can only be loaded while the table is empty.")
  }

  db.put_draft(sample.study())
}

// `seen` is the study's revision, so that a paste can't replace work that the lead hasn't seen.
export mutation paste_table(edit db: State, edit tx: Tx, seen: Seen<Int>, text: Text) {
  var study = db.draft_to_edit(tx)
  seen.check_unchanged(db.revision)
  pasted = sheet.read(text) catch e { fail calls.invalid(e.message, field: "text") }
  check_new_names(pasted.species, study.matrix.species)
  check_new_names(pasted.traits, study.matrix.traits)
  study.matrix = pasted
  if not study.trees_fit_table() {
    fail calls.invalid(
      "These aren't the species that the trees have. Remove the trees first, or add and remove species one at a time.",
      field: "text",
    )
  }

  db.put_draft(study)
}

// An older draft may have a name that reorders its letters, and can be pasted again with it.
fn check_new_names(pasted: [Text], listed: [Text]) {
  if pasted.first_where(it => visible.is_reordered(it) and not listed.has(it)) is some(name) {
    fail calls.invalid(
      "“{visible.words(name)}” has a hidden mark that reorders its letters. Type it afresh.",
      field: "text",
    )
  }
}

export mutation start_over(edit db: State, edit tx: Tx, seen: Seen<Int>) {
  _ = db.draft_to_edit(tx)
  seen.check_unchanged(db.revision)
  db.put_draft(Study {})
}

export mutation set_mark(edit db: State, edit tx: Tx, cell: Cell, seen: Seen<Mark>, mark: Mark) {
  study = db.draft_to_edit(tx)
  if not study.matrix.has(cell) { fail calls.not_found("That cell isn't in the table.") }
  seen.check_unchanged(study.matrix.mark(cell))
  db.put_draft(study.with_mark(cell, mark))
}

export mutation open_review(edit db: State, edit tx: Tx, seen: Seen<Int>) {
  var study = db.draft_to_edit(tx)
  seen.check_unchanged(db.revision)
  if study.candidates.size < 2 {
    fail calls.invalid("Add at least two trees to compare first.")
  }

  study.is_open = true
  db.put_study(tx, study, :opened)
}
