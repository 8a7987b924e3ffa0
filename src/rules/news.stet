// What a save did, as several rules need to know it.
part of state

// The proposal that it accepted, the marks that it put back, and the species that it added.
data News { made: Subject?, undone: MarkChanges?, species: Text? }

fn news_of(before: State, after: State, accepted: Correction?) -> News {
  News {
    made: accepted.map(it => it.proposal.subject),
    undone: just_undone(before, after),
    species: after.study.matrix.species.get(before.study.matrix.species.size),
  }
}

// The correction that the history's newest entry names, if this very save accepted it.
fn just_accepted(before: State, after: State) -> Correction? {
  entry = try after.history.get(after.revision)
  number = match entry.event {
    :changed_marks(named, _) | :changed_trees(named, _) => named
    else => return none
  }

  (earlier, later) = (try before.corrections.get(number), try after.corrections.get(number))
  if earlier.status == :open and later.status == :accepted { later } else { none }
}

// The marks that the history's newest entry puts back, if this very save added it.
fn just_undone(before: State, after: State) -> MarkChanges? {
  if before.history.has(after.revision) { return none }
  :undid_marks(_, back, _) = (try after.history.get(after.revision)).event else return none
  back
}
