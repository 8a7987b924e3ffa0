// The lead adds and removes species and traits. A new one's marks are all unknown, so it changes no
// score, and can be added while review is open. Removing one could, so that's only for a draft.
import calls { Seen }
import server/backend { Tx }
import ../share/event { Event }
import ../share/matrix { max_species, max_traits }
import ../share/names { SpeciesName, Title }
import ../share/new_names
import ./state { State }

export mutation add_trait(edit db: State, edit tx: Tx, name: Title) {
  (study, added) = (db.any_study_for_lead(tx), name.trim())
  if study.matrix.species.is_empty() { fail calls.invalid("Paste a table first.") }
  check_name(added, study.matrix.traits)
  check_has_room(study.matrix.traits, max_traits)
  db.put_study(tx, study.with_trait(added), :added_trait(added))
}

export mutation add_species(edit db: State, edit tx: Tx, name: SpeciesName, sister: Text) {
  (study, added) = (db.any_study_for_lead(tx), name.trim())
  check_name(added, study.matrix.species)
  check_has_room(study.matrix.species, max_species)
  check_is_listed(study.matrix.species, sister)
  event = Event.added_species(added, sister)
  db.put_study(tx, study.with_species(added, sister), event)
  db.supersede(edit tx, event, "Its tree lacks {added}, which has been added to the table.")
}

export mutation remove_trait(edit db: State, edit tx: Tx, name: Text, seen: Seen<Int>) {
  var study = db.draft_for_lead(tx, :matrix)
  seen.check_unchanged(db.revision)
  check_is_listed(study.matrix.traits, name)
  if study.matrix.traits.size <= 1 { fail calls.invalid("A table needs at least one trait.") }
  study.matrix.traits.retain(it => it != name)
  study.matrix.columns.swap_remove(name)
  db.put_draft(study)
}

export mutation remove_species(edit db: State, edit tx: Tx, name: Text, seen: Seen<Int>) {
  var study = db.draft_for_lead(tx, :matrix)
  seen.check_unchanged(db.revision)
  check_is_listed(study.matrix.species, name)
  if study.matrix.species.size <= 2 { fail calls.invalid("A table needs at least two species.") }
  study.matrix.species.retain(it => it != name)
  for _, edit column in study.matrix.columns { column.marks.swap_remove(name) }
  for edit candidate in study.candidates {
    candidate.tree = candidate.tree.without(name) else panic("two species are left")
  }

  db.put_draft(study)
}

fn check_name(name: Str, listed: [Text]) {
  if new_names.refusal(:outline, name, listed) is some(why) {
    fail calls.invalid(why, field: "name")
  }
}

fn check_has_room(listed: [Text], limit: Int) {
  if listed.size >= limit {
    fail calls.invalid("The table already has {limit} of those, which is its limit.")
  }
}

fn check_is_listed(listed: [Text], name: Str) {
  if not listed.has(name) { fail calls.not_found("That's no longer in the table.") }
}
