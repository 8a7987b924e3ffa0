// The rules on what accepting a proposal does, and on the approvals that it takes.
part of state

fn check_accepting(before: State, after: State, edit tx: saved_state.Tx) {
  acceptance_does_as_proposed = tx.keeps_rule(
    "an accepted correction does just what it proposed",
    after.corrections.all_changes(
      before.corrections,
      (_, _, now) => is_carried_out(now, before.study, after.study),
    ),
  )
  proved require acceptance_does_as_proposed

  acceptance_has_its_reviewers = tx.keeps_rule(
    "a correction needs a reviewer, or two to change the lead or a tree",
    after.corrections.all_changes(
      before.corrections,
      (_, _, now) => has_its_reviewers(now, before.study, after.study, tx.members),
    ),
  )
  proved require acceptance_has_its_reviewers
}

// A closed correction never changes, so a changed one that's accepted has only just been.
fn is_carried_out(now: Correction?, before: Study, after: Study) -> Bool {
  later = now else return true
  if later.status != :accepted { return true }
  after.is_open == before.is_open and match later.proposal.subject {
    :marks(changes, _) => has_just_these_marks(before, after, changes)

    // A species may have joined the tree since its removal was proposed.
    :trees(:remove(named)) => after.matrix == before.matrix
      and before.candidates.any(
        it => it.id == named.id and differ_by(before.candidates, after.candidates, :remove(it))
      )
    :trees(change) =>
      after.matrix == before.matrix and differ_by(before.candidates, after.candidates, change)
  }
}

fn differ_by(was: [Candidate], now: [Candidate], change: TreeChange) -> Bool {
  match change {
    :add(added) => now == was + [added]
    :rewrite(from, to) => now.size == was.size and any at in 0..was.size {
      was[at] == from
        and now[at] == to
        and now[..at] == was[..at]
        and now[at + 1..] == was[at + 1..]
    }
    :remove(removed) => now.size == was.size - 1 and any at in 0..was.size {
      was[at] == removed and now[..at] == was[..at] and now[at..] == was[at + 1..]
    }
  }
}

fn has_just_these_marks(before: Study, after: Study, changes: MarkChanges) -> Bool {
  has_each = changes.by_trait.all((trait_name, shift) => {
    cell = Cell { species: changes.species, trait_name }
    before.matrix.mark(cell) == shift.from and after.matrix.mark(cell) == shift.to
  })

  has_each
    and has_same_outline(before, after)
    and after.candidates == before.candidates
    and before.matrix.traits.all(trait_name => {
      (was, is_now) = (before.matrix.column(trait_name), after.matrix.column(trait_name))
      before.matrix.species.all(
        species => was.mark(species) == is_now.mark(species)
          or (species == changes.species and changes.by_trait.has(trait_name))
      )
    })
}

// This scores the study that's about to be saved, and doesn't ask what the effect should have been.
fn has_its_reviewers(now: Correction?, before: Study, after: Study, accounts: Members) -> Bool {
  later = now else return true
  if later.status != :accepted { return true }
  reviewers = enabled_approvers(later, accounts)
  if later.proposal.subject is :trees(_) { return reviewers >= 2 }
  reviewers >= 2 or (reviewers == 1 and which_lead(before) == which_lead(after))
}

fn enabled_approvers(saved: Correction, accounts: Members) -> Int {
  saved.verdicts.count(
    (id, verdict) => verdict == :approve
      and id != saved.proposal.author_id
      and accounts.get(id)?.disabled != true
  )
}
