// What `State.rules` tests after every change. These look only at the saved data before and after,
// so they hold whichever mutation made the change. They don't call the functions that carry a
// change out, such as `made_in` and `effect_on`, since a slip in one would then be in its rule too.
part of state

// Whether the change is anything other than to the marks or the trees of an open study.
fn is_leads_work(before: Study, after: Study) -> Bool {
  before.matrix.species != after.matrix.species
    or before.matrix.traits != after.matrix.traits
    or before.is_open != after.is_open
    or (not before.is_open and before.matrix.columns != after.matrix.columns)
    or (not before.is_open and before.candidates != after.candidates)
}

fn stays_open(before: Study, after: Study) -> Bool {
  if not before.is_open { return true }
  after.is_open
    and before.matrix.species.all(name => after.matrix.species.has(name))
    and before.matrix.traits.all(name => after.matrix.traits.has(name))
}

// Whether an open study's trees are as they were, unless one new species has joined them all.
fn keeps_its_trees(before: Study, after: Study) -> Bool {
  if not before.is_open or after.candidates == before.candidates { return true }
  added = after.matrix.species.last() else return false
  after.matrix.species == before.matrix.species + [added]
    and before.matrix.species.any(
      sister => all_gain_sister(before.candidates, after.candidates, sister, added)
    )
}

// What a save did that can overtake open proposals: what it accepted, the marks that it put back,
// and the species that it added.
data News { made: Subject?, undone: MarkChanges?, species: Text? }

// A closed correction never changes, so a changed one that's accepted has only just been.
fn is_carried_out(now: Correction?, before: Study, after: Study) -> Bool {
  later = now else return true
  if later.status != :accepted { return true }
  after.is_open == before.is_open and match later.proposal.subject {
    :marks(changes, _) => has_just_these_marks(before, after, changes)

    // A species may have joined the tree since its removal was proposed.
    :trees(:remove(named)) => after.matrix == before.matrix
      and before.candidates.any(
        it => it.id == named.id and differ_by(before.candidates, after.candidates, :remove(it))
      )
    :trees(change) =>
      after.matrix == before.matrix and differ_by(before.candidates, after.candidates, change)
  }
}

fn differ_by(was: [Candidate], now: [Candidate], change: TreeChange) -> Bool {
  match change {
    :add(added) => now == was + [added]
    :rewrite(from, to) => now.size == was.size and any at in 0..was.size {
      was[at] == from
        and now[at] == to
        and now[..at] == was[..at]
        and now[at + 1..] == was[at + 1..]
    }
    :remove(removed) => now.size == was.size - 1 and any at in 0..was.size {
      was[at] == removed and now[..at] == was[..at] and now[at..] == was[at + 1..]
    }
  }
}

fn has_just_these_marks(before: Study, after: Study, changes: MarkChanges) -> Bool {
  has_each = changes.by_trait.all((trait_name, shift) => {
    cell = Cell { species: changes.species, trait_name }
    before.matrix.mark(cell) == shift.from and after.matrix.mark(cell) == shift.to
  })

  has_each
    and has_same_outline(before, after)
    and after.candidates == before.candidates
    and before.matrix.traits.all(trait_name => {
      (was, is_now) = (before.matrix.column(trait_name), after.matrix.column(trait_name))
      before.matrix.species.all(
        species => was.mark(species) == is_now.mark(species)
          or (species == changes.species and changes.by_trait.has(trait_name))
      )
    })
}

fn has_same_outline(before: Study, after: Study) -> Bool {
  after.matrix.species == before.matrix.species and after.matrix.traits == before.matrix.traits
}

// This scores the study that's about to be saved, and doesn't ask what the effect should have been.
fn has_its_reviewers(now: Correction?, before: Study, after: Study, accounts: Members) -> Bool {
  later = now else return true
  if later.status != :accepted { return true }
  reviewers = enabled_approvers(later, accounts)
  if later.proposal.subject is :trees(_) { return reviewers >= 2 }
  reviewers >= 2 or (reviewers == 1 and which_lead(before) == which_lead(after))
}

fn enabled_approvers(saved: Correction, accounts: Members) -> Int {
  saved.verdicts.count(
    (id, verdict) => verdict == :approve
      and id != saved.proposal.author_id
      and accounts.get(id)?.disabled != true
  )
}

fn which_lead(study: Study) -> List<Bool> { scoring.standings(study).map(it => it.is_leading) }

// This is the harm that review is there to stop, whichever kind of change would do it.
fn keeps_its_lead(before: Study, after: Study, accepted: Correction?, accounts: Members) -> Bool {
  not before.is_open
    or after == before
    or (accepted is some(it) and enabled_approvers(it, accounts) >= 2)
    or (has_same_ids(before, after) and which_lead(after) == which_lead(before))
}

fn has_same_ids(before: Study, after: Study) -> Bool {
  after.candidates.size == before.candidates.size
    and every i in 0..before.candidates.size { after.candidates[i].id == before.candidates[i].id }
}

// The correction that the history's newest entry names, if this very save accepted it.
fn just_accepted(before: State, after: State) -> Correction? {
  entry = try after.history.get(after.revision)
  number = match entry.event {
    :changed_marks(named, _) | :changed_trees(named, _) => named
    else => return none
  }

  (earlier, later) = (try before.corrections.get(number), try after.corrections.get(number))
  if earlier.status == :open and later.status == :accepted { later } else { none }
}

// The marks that the history's newest entry puts back, if this very save added it.
fn just_undone(before: State, after: State) -> MarkChanges? {
  if before.history.has(after.revision) { return none }
  :undid_marks(_, back, _) = (try after.history.get(after.revision)).event else return none
  back
}

fn scores_of(study: Study) -> List<Int> { scoring.standings(study).map(it => it.score) }

// A tree with no rival always leads, so no correction would ever need a second reviewer.
fn has_enough_trees(study: Study) -> Bool { not study.is_open or study.candidates.size >= 2 }

fn check_study(study: Study, edit checks: saved_state.Checks) {
  claim if checks.have_passed() { is_well_formed(study) }

  checks.guard_rule("every tree names each species once", study.trees_fit_table())
  checks.guard_rule("an open study has at least two trees", has_enough_trees(study))
  checks.guard_rule("the table lists each name once", study.matrix.has_no_repeats())
  checks.guard_rule("every mark is in the table", study.matrix.has_no_stray_marks())
}

spec fn is_well_formed(study: Study) -> Bool {
  has_enough_trees(study) and study.matrix.has_no_repeats() and study.matrix.is_blank_outside()
}

pub proof fn new_study_is_well_formed() { claim is_well_formed(State {}.study) }
