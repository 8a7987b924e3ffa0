// The lead enters the table as a draft, and then opens it for review. After that, none of these
// mutations work, and a mark changes only by a correction.
import calls { Seen }
import server/backend { Tx }
import ../share/matrix { Cell, Mark }
import ../share/new_names
import ../share/sheet
import ../share/study { Study }
import ../share/visible
import ./sample
import ./state { State }
import ./trees

export mutation load_sample(edit db: State, edit tx: Tx) {
  if not db.draft_for_lead(tx, :matrix).matrix.species.is_empty() {
    fail calls.invalid("The sample can only be loaded while the table is empty.")
  }

  // The sample is checked as anything that a lead enters would be. The rules on names are proved
  // from those checks, since the prover can't tell how a text reads.
  var study = Study { matrix: sample.matrix() }
  check_names(study.matrix.species, [])
  check_names(study.matrix.traits, [])
  for i, written in sample.trees {
    added = trees.read_candidate(study, "sample-{i}", written)
    study.candidates.push(added)
  }

  db.put_draft(study)
}

// `seen` is the study's revision, so that a paste can't replace work that the lead hasn't seen.
export mutation paste_table(edit db: State, edit tx: Tx, seen: Seen<Int>, text: Text) {
  var study = db.draft_for_lead(tx, :matrix)
  seen.check_unchanged(db.revision)
  pasted = sheet.read(text) catch e { fail calls.invalid(e.message, field: "text") }
  check_names(pasted.species, study.matrix.species)
  check_names(pasted.traits, study.matrix.traits)
  study.matrix = pasted
  if not study.trees_fit_table() {
    fail calls.invalid(
      "These aren't the species that the trees have. Remove the trees first, or add and remove species one at a time.",
      field: "text",
    )
  }

  db.put_draft(study)
}

// `former` has the species or the traits that these would replace.
fn check_names(listed: [Text], former: [Text]) {
  claim succeeds == every name in listed { not visible.is_reordered(name) or former.has(name) }

  for name in listed {
    if new_names.refusal(:whole_table, name, former: former) is some(why) {
      fail calls.invalid(why, field: "text")
    }
  }
}

export mutation start_over(edit db: State, edit tx: Tx, seen: Seen<Int>) {
  _ = db.draft_for_lead(tx, :matrix)
  seen.check_unchanged(db.revision)
  db.put_draft(Study {})
}

export mutation set_mark(edit db: State, edit tx: Tx, cell: Cell, seen: Seen<Mark>, mark: Mark) {
  study = db.draft_for_lead(tx, :matrix)
  if not study.matrix.has(cell) { fail calls.not_found("That cell isn't in the table.") }
  seen.check_unchanged(study.matrix.mark(cell))
  db.put_draft(study.with_mark(cell, mark))
}

export mutation open_review(edit db: State, edit tx: Tx, seen: Seen<Int>) {
  var study = db.draft_for_lead(tx, :matrix)
  seen.check_unchanged(db.revision)
  if study.candidates.size < 2 {
    fail calls.invalid("Add at least two trees to compare first.")
  }

  study.is_open = true
  db.put_study(tx, study, :opened)
}
