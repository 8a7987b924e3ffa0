// The rules on making a proposal, and on who may review it.
part of state

fn check_proposing(before: State, after: State, edit tx: saved_state.Tx) {
  proposals_stay_fixed = tx.keeps_rule(
    "a proposal never changes, nor does a closed correction",
    after.corrections.all_changes(before.corrections, (_, was, now) => stays_fixed(was, now)),
  )
  proved require proposals_stay_fixed

  people_act_as_themselves = tx.keeps_rule(
    "people propose and review only as themselves, and never both",
    after.corrections.all_changes(
      before.corrections,
      (_, was, now) => is_own_work(was, now, tx.user_id),
    ),
  )
  proved require people_act_as_themselves

  proposals_would_change_something = tx.keeps_rule(
    "a new proposal would change marks or a tree of an open study",
    after.corrections.all_changes(
      before.corrections,
      (_, was, now) => starts_as_open_change(was, now, before.study),
    ),
  )
  proved require proposals_would_change_something

  only_leads_propose_trees = tx.keeps_rule(
    "only a lead proposes a change to the trees",
    roles.with_rank(tx.role) == :lead
      or after.corrections.all_changes(
        before.corrections,
        (_, was, now) => was is not none or now?.proposal.subject is not some(:trees(_)),
      ),
  )
  proved require only_leads_propose_trees

  proposals_give_grounds = tx.keeps_rule(
    "a new proposal has a specimen or a reason",
    after.corrections.all_changes(before.corrections, (_, was, now) => gives_its_grounds(was, now)),
  )
  proved require proposals_give_grounds
}

// `was` is none for a correction that's being added, and `now` for one that's being removed.
fn stays_fixed(was: Correction?, now: Correction?) -> Bool {
  earlier = was else return true
  later = now else return false
  earlier.status == :open and later.proposal == earlier.proposal
}

fn is_own_work(was: Correction?, now: Correction?, user_id: Str) -> Bool {
  later = now else return true
  is_author = later.proposal.author_id == user_id
  earlier = was else return is_author and later.verdicts.is_empty()

  // A visitor has no id, and could be the author signed out.
  may_review = user_id != "" and not is_author
  earlier.verdicts.all((id, _) => later.verdicts.has(id))
    and later.verdicts.all(
      (id, verdict) => earlier.verdicts.get(id) == verdict or (id == user_id and may_review)
    )
}

fn starts_as_open_change(was: Correction?, now: Correction?, study: Study) -> Bool {
  if was is not none { return true }
  added = now else return true
  added.status == :open and study.is_open and match added.proposal.subject {
    :marks(MarkChanges { species, by_trait }, _) => not by_trait.is_empty()
      and by_trait.all((trait_name, shift) => {
        cell = Cell { species, trait_name }
        study.matrix.has(cell) and study.matrix.mark(cell) == shift.from and shift.to != shift.from
      })
    :trees(:add(_)) => true
    :trees(:rewrite(from, to)) => study.candidates.has(from) and to.id == from.id and to != from
    :trees(:remove(removed)) => study.candidates.has(removed)
  }
}

// A specimen's type lets through some text that draws as nothing.
fn gives_its_grounds(was: Correction?, now: Correction?) -> Bool {
  added = now else return true
  was is not none or match added.proposal.subject {
    :marks(_, specimen) => visible.shows_anything(specimen)
    :trees(_) => visible.shows_anything(added.proposal.reasoning)
  }
}
