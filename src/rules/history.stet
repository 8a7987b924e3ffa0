// The rules on the history. An entry has to name all that its save did to the study.
part of state

fn check_history(before: State, after: State, edit tx: saved_state.Tx) {
  is_recorded = not after.study.is_open
    or after.study == before.study
    or (after.history.has(after.revision) and not before.history.has(after.revision))
  only_grows = after.history.all_changes(
    before.history,
    (_, was, now) => was is none and now?.person_id == tx.user_id,
  )
  history_is_complete =
    tx.keeps_rule("the history is complete, and never rewritten", is_recorded and only_grows)
  proved require history_is_complete

  entries_match_their_changes = tx.keeps_rule(
    "an entry has the change that was made, and its scores",
    after.history.all_changes(
      before.history,
      (key, _, now) => key == after.revision
        and now is some(entry)
        and entry.at == tx.now
        and is_true_entry(entry, before, after),
    ),
  )
  proved require entries_match_their_changes

  // This keeps the history in order, and lets a mutation tell that a screen is behind.
  revision_counts_changes = tx.keeps_rule(
    "each change to the study has a higher revision",
    after.revision > before.revision
      or (after.revision == before.revision and after.study == before.study),
  )
  proved require revision_counts_changes
}

fn is_true_entry(entry: HistoryEntry, before: State, after: State) -> Bool {
  (was, now) = (before.study, after.study)
  if not now.is_open or entry.standings != scoring.standings(now) { return false }
  if was.is_open == (entry.event is :opened) { return false }

  match entry.event {
    :opened => now.matrix == was.matrix and now.candidates == was.candidates

    // A rule in accepting.stet sees that an accepted correction does just what it proposed.
    :changed_marks(_, changes) => just_accepted(before, after) is some(accepted)
      and accepted.proposal.subject is :marks(proposed, _)
      and proposed == changes
      and has_its_effect(accepted, was, entry)

    :changed_trees(_, change) => just_accepted(before, after) is some(accepted)
      and accepted.proposal.subject is :trees(_)
      and differ_by(was.candidates, now.candidates, change)
      and has_its_effect(accepted, was, entry)

    :undid_marks(_, back, _) => has_just_these_marks(was, now, back)

    :corrected(_, _) | :added_tree(_) | :edited_tree(_, _) | :removed_tree(_) => false

    :added_species(name, sister) => now.matrix.species == was.matrix.species + [name]
      and now.matrix.traits == was.matrix.traits
      and now.matrix.columns == was.matrix.columns
      and was.matrix.species.has(sister)
      and all_gain_sister(was.candidates, now.candidates, sister, name)

    :added_trait(name) => now.matrix.traits == was.matrix.traits + [name]
      and now.matrix.species == was.matrix.species
      and now.matrix.columns == was.matrix.columns
      and now.candidates == was.candidates
  }
}

fn has_its_effect(accepted: Correction, was: Study, entry: HistoryEntry) -> Bool {
  accepted.final_effect is some(effect)
    and effect.before == scoring.standings(was)
    and effect.after == entry.standings
}

fn all_gain_sister(was: [Candidate], now: [Candidate], sister: Str, added: Str) -> Bool {
  now.size == was.size and every i in 0..was.size {
    now[i].id == was[i].id
      and now[i].name == was[i].name
      and tree.gains_sister(was[i].tree, now[i].tree, sister, added)
  }
}
