// The lead adds, rewrites and removes a draft's candidate trees. Once review is open, they can only
// propose to.
import calls { Edit, Seen }
import server/backend { Tx }
import ../share/names { Title }
import ../share/new_names
import ../share/newick
import ../share/review { Note }
import ../share/study { Candidate, Study, WrittenTree, max_trees }
import ../share/tree_change { TreeChange }
import ../share/visible
import ./correction { Correction, Proposal }
import ./state { State }

export mutation add(edit db: State, edit tx: Tx, written: WrittenTree) {
  var study = db.draft_for_lead(tx, :trees)
  if study.matrix.species.is_empty() { fail calls.invalid("Enter the table before its trees.") }
  if study.candidates.size >= max_trees {
    fail calls.invalid("A study can compare up to {max_trees} trees. Remove one first.")
  }

  added = read_candidate(study, tx.new_id(), written)
  study.candidates.push(added)
  db.put_draft(study)
}

export mutation update(
  edit db: State,
  edit tx: Tx,
  id: Text,
  change: Edit<WrittenTree>,
) -> WrittenTree {
  var study = db.draft_for_lead(tx, :trees)
  at = position_of(study, id)
  edited = read_candidate(study, id, change.over(study.candidates[at].written()))
  if edited != study.candidates[at] {
    study.candidates[at] = edited
    db.put_draft(study)
  }

  edited.written()
}

export mutation remove(edit db: State, edit tx: Tx, id: Text, seen: Seen<WrittenTree>) {
  var study = db.draft_for_lead(tx, :trees)
  at = position_of(study, id)
  seen.check_unchanged(study.candidates[at].written())
  _ = study.candidates.remove(at)
  db.put_draft(study)
}

// ## Once review is open
// Each of these returns the proposal's number.

export mutation propose_addition(
  edit db: State,
  edit tx: Tx,
  written: WrittenTree,
  reason: Note,
) -> Int {
  study = db.open_study_for_lead(tx)
  added = read_candidate(study, tx.new_id(), written)
  propose(edit db, tx, study, :add(added), reason)
}

export mutation propose_rewrite(
  edit db: State,
  edit tx: Tx,
  id: Text,
  seen: Seen<WrittenTree>,
  written: WrittenTree,
  reason: Note,
) -> Int {
  study = db.open_study_for_lead(tx)
  was = study.candidates[position_of(study, id)]
  seen.check_unchanged(was.written())
  now = read_candidate(study, id, written)
  if now.tree == was.tree and visible.words(now.name) == visible.words(was.name) {
    fail calls.invalid("That would change nothing. Give the tree a new name or new pairs.")
  }

  propose(edit db, tx, study, :rewrite(was, now), reason)
}

export mutation propose_removal(
  edit db: State,
  edit tx: Tx,
  id: Text,
  seen: Seen<WrittenTree>,
  reason: Note,
) -> Int {
  study = db.open_study_for_lead(tx)
  was = study.candidates[position_of(study, id)]
  seen.check_unchanged(was.written())
  propose(edit db, tx, study, :remove(was), reason)
}

fn propose(edit db: State, tx: Tx, study: Study, change: TreeChange, reason: Note) -> Int {
  if change.obstacle(study) is some(obstacle) { fail calls.invalid(obstacle) }
  if not visible.shows_anything(reason) { fail calls.invalid("Give a reason.", field: "reason") }
  db.check_may_post(tx)
  proposal = Proposal {
    author_id: tx.user_id,
    at: tx.now,
    subject: :trees(change),
    reasoning: reason,
  }

  db.add_correction(Correction { proposal })
}

fn position_of(study: Study, id: Str) -> Int {
  study.candidates.find_where(it => it.id == id)
    else fail calls.not_found("That tree has been removed.")
}

// Fails unless what's written can be this study's tree with that id.
pub fn read_candidate(study: Study, id: Str, written: WrittenTree) -> Candidate {
  name: Title = written.name.trim()
  if new_names.refusal_for_tree(:tree_form, name, id, study) is some(why) {
    fail calls.invalid(why, field: "name")
  }

  tree = newick.read(written.pairs, study.matrix.species) catch e {
    fail calls.invalid(e.message, field: "pairs")
  }

  Candidate { id, name, tree }
}
