// What `State.rules` tests after every change. These look only at the saved data before and after,
// so they hold whichever mutation made the change.
part of state

// Whether the change is anything other than to the marks of an open table.
fn is_leads_work(before: Study, after: Study) -> Bool {
  before.matrix.species != after.matrix.species
    or before.matrix.traits != after.matrix.traits
    or before.candidates != after.candidates
    or before.is_open != after.is_open
    or (not before.is_open and before.matrix.columns != after.matrix.columns)
}

fn stays_open(before: Study, after: Study) -> Bool {
  if not before.is_open { return true }
  after.is_open
    and before.matrix.species.all(name => after.matrix.species.has(name))
    and before.matrix.traits.all(name => after.matrix.traits.has(name))
}
