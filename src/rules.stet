// What `State.rules` tests after every change. These look only at the saved data before and after,
// so they hold whichever mutation made the change. They don't call the functions that carry a
// change out, such as `made_in` and `effect_on`, since a slip in one would then be in its rule too.
part of state

// What a save did that can overtake open proposals: what it accepted, the marks that it put back,
// and the species that it added.
data News { made: Subject?, undone: MarkChanges?, species: Text? }

fn which_lead(study: Study) -> List<Bool> { scoring.standings(study).map(it => it.is_leading) }

// This is the harm that review is there to stop, whichever kind of change would do it.
fn keeps_its_lead(before: Study, after: Study, accepted: Correction?, accounts: Members) -> Bool {
  not before.is_open
    or after == before
    or (accepted is some(it) and enabled_approvers(it, accounts) >= 2)
    or (has_same_ids(before, after) and which_lead(after) == which_lead(before))
}

fn has_same_ids(before: Study, after: Study) -> Bool {
  after.candidates.size == before.candidates.size
    and every i in 0..before.candidates.size { after.candidates[i].id == before.candidates[i].id }
}

fn news_of(before: State, after: State, accepted: Correction?) -> News {
  News {
    made: accepted.map(it => it.proposal.subject),
    undone: just_undone(before, after),
    species: after.study.matrix.species.get(before.study.matrix.species.size),
  }
}

// The correction that the history's newest entry names, if this very save accepted it.
fn just_accepted(before: State, after: State) -> Correction? {
  entry = try after.history.get(after.revision)
  number = match entry.event {
    :changed_marks(named, _) | :changed_trees(named, _) => named
    else => return none
  }

  (earlier, later) = (try before.corrections.get(number), try after.corrections.get(number))
  if earlier.status == :open and later.status == :accepted { later } else { none }
}

// The marks that the history's newest entry puts back, if this very save added it.
fn just_undone(before: State, after: State) -> MarkChanges? {
  if before.history.has(after.revision) { return none }
  :undid_marks(_, back, _) = (try after.history.get(after.revision)).event else return none
  back
}
