// The lead adds, rewrites and removes the candidate trees, both before and after review opens.
import calls { Edit, Seen }
import server/backend { Tx }
import ../share/names { Title }
import ../share/newick
import ../share/study { Candidate, Study, WrittenTree, max_trees }
import ../share/visible
import ./state { State }

export mutation add(edit db: State, edit tx: Tx, written: WrittenTree) {
  var study = db.study_to_edit(tx)
  if study.matrix.species.is_empty() { fail calls.invalid("Enter the table before its trees.") }
  if study.candidates.size >= max_trees {
    fail calls.invalid("A study can compare up to {max_trees} trees. Remove one first.")
  }

  added = checked(study, tx.new_id(), written)
  study.candidates.push(added)
  db.put_study(tx, study, :added_tree(added.written()))
}

export mutation update(
  edit db: State,
  edit tx: Tx,
  id: Text,
  change: Edit<WrittenTree>,
) -> WrittenTree {
  var study = db.study_to_edit(tx)
  at = position_of(study, id)
  was = study.candidates[at].written()
  edited = checked(study, id, change.over(was))
  if edited != study.candidates[at] {
    study.candidates[at] = edited
    db.put_study(tx, study, :edited_tree(was, edited.written()))
  }

  edited.written()
}

export mutation remove(edit db: State, edit tx: Tx, id: Text, seen: Seen<WrittenTree>) {
  var study = db.study_to_edit(tx)
  at = position_of(study, id)
  seen.check_unchanged(study.candidates[at].written())

  // A tree with no rival always leads, so no correction would ever need a second reviewer.
  if study.is_open and study.candidates.size <= 2 {
    fail calls.invalid("A table that's open for review needs at least two trees to compare.")
  }

  removed = study.candidates.remove(at)
  db.put_study(tx, study, :removed_tree(removed.written()))
}

fn position_of(study: Study, id: Str) -> Int {
  study.candidates.find_where(it => it.id == id)
    else fail calls.not_found("That tree has been removed.")
}

fn checked(study: Study, id: Str, written: WrittenTree) -> Candidate {
  if not visible.shows_anything(written.name) { fail calls.invalid("Enter a name.", field: "name") }
  name: Title = written.name.trim()
  if study.is_rivals_name(id, name) {
    fail calls.invalid("Another tree already has that name.", field: "name")
  }

  tree = newick.read(written.pairs, study.matrix.species) catch e {
    fail calls.invalid(e.message, field: "pairs")
  }

  Candidate { id, name, tree }
}
