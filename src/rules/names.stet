// The rules on the names of species, traits and trees. They don't call new_names.stet, which is
// what they check.
part of state

fn check_names(before: Study, after: Study, edit tx: saved_state.Tx) {
  trees_keep_own_names =
    tx.keeps_rule("no change gives two trees the same name", keeps_names_apart(before, after))
  proved require trees_keep_own_names

  new_names_read_in_order = tx.keeps_rule(
    "no new name in the study reorders its letters",
    adds_no_reordered_name(before, after),
  )
  proved require new_names_read_in_order
}

// An older study may have two names that now read the same, so this tests only a name that's new.
fn keeps_names_apart(before: Study, after: Study) -> Bool {
  after.candidates.all(
    named => before.candidates.any(it => it.id == named.id and it.name == named.name)
      or after.candidates.all(
        it => it.id == named.id or names.key(it.name) != names.key(named.name)
      )
  )
}

// An older study may have such a name, so this too tests only those that are new.
fn adds_no_reordered_name(before: Study, after: Study) -> Bool {
  after.matrix.species.all(
    name => not visible.is_reordered(name) or before.matrix.species.has(name)
  )
    and after.matrix.traits.all(
      name => not visible.is_reordered(name) or before.matrix.traits.has(name)
    )
    and after.candidates.all(
      named => not visible.is_reordered(named.name)
        or before.candidates.any(it => it.id == named.id and it.name == named.name)
    )
}
