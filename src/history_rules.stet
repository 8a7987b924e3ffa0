// What makes an entry in the history true. It has to name all that its save did to the study.
part of state

fn is_true_entry(entry: HistoryEntry, before: State, after: State) -> Bool {
  (was, now) = (before.study, after.study)
  if not now.is_open or entry.standings != scoring.standings(now) { return false }
  if was.is_open == (entry.event is :opened) { return false }

  match entry.event {
    :opened => now.matrix == was.matrix and now.candidates == was.candidates

    // Another rule sees that an accepted correction does just what it proposed.
    :corrected(number, change) => just_accepted(before, after)?.proposal.change == change
      and after.corrections.get(number)?.final_effect is some(effect)
      and effect.before == scoring.standings(was)
      and effect.after == entry.standings

    :added_tree(written) =>
      now.matrix == was.matrix and has_one_more(now.candidates, was.candidates, written)

    :removed_tree(written) =>
      now.matrix == was.matrix and has_one_more(was.candidates, now.candidates, written)

    :edited_tree(written_before, written_after) => now.matrix == was.matrix
      and has_one_edit(was.candidates, now.candidates, written_before, written_after)

    :added_species(name, sister) => now.matrix.species == was.matrix.species + [name]
      and now.matrix.traits == was.matrix.traits
      and now.matrix.columns == was.matrix.columns
      and was.matrix.species.has(sister)
      and all_gain_sister(was.candidates, now.candidates, sister, name)

    :added_trait(name) => now.matrix.traits == was.matrix.traits + [name]
      and now.matrix.species == was.matrix.species
      and now.matrix.columns == was.matrix.columns
      and now.candidates == was.candidates
  }
}

fn has_one_more(longer: [Candidate], shorter: [Candidate], extra: WrittenTree) -> Bool {
  longer.size == shorter.size + 1 and any at in 0..longer.size {
    longer[at].written() == extra
      and longer[..at] == shorter[..at]
      and longer[at + 1..] == shorter[at..]
  }
}

fn has_one_edit(was: [Candidate], now: [Candidate], from: WrittenTree, to: WrittenTree) -> Bool {
  now.size == was.size and any at in 0..was.size {
    now[at] != was[at]
      and was[at].written() == from
      and now[at].written() == to
      and now[..at] == was[..at]
      and now[at + 1..] == was[at + 1..]
  }
}

fn all_gain_sister(was: [Candidate], now: [Candidate], sister: Str, added: Str) -> Bool {
  now.size == was.size and every i in 0..was.size {
    now[i].id == was[i].id
      and now[i].name == was[i].name
      and tree.gains_sister(was[i].tree, now[i].tree, sister, added)
  }
}
