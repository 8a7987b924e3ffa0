// The rules on who closes a proposal, which includes just when one is superseded.
part of state

fn check_closing(before: State, after: State, news: News, edit tx: saved_state.Tx) {
  closing_keeps_the_count = tx.keeps_rule(
    "a correction closes with the approvals that counted",
    after.corrections.all_changes(
      before.corrections,
      (_, _, now) => has_its_count(now, tx.members),
    ),
  )
  proved require closing_keeps_the_count

  role = roles.with_rank(tx.role)
  closers_are_entitled = tx.keeps_rule(
    "a correction is closed only by someone who may",
    after.corrections.all_changes(
      before.corrections,
      (_, _, now) => is_closed_by_right(now, tx.user_id, role, news),
    ),
  )
  proved require closers_are_entitled

  can_overtake = before.study.is_open
    and (news.made is not none or news.undone is not none or news.species is not none)
  nothing_overtaken_stays_open = tx.keeps_rule(
    "a change closes the proposals that it overtakes",
    not can_overtake or not after.has_overtaken(news),
  )
  proved require nothing_overtaken_stays_open
}

fn has_its_count(now: Correction?, accounts: Members) -> Bool {
  later = now else return true
  later.status == :open
    or later.verdicts.all(
      (id, verdict) => later.final_discounted.has(id)
        == (verdict == :approve and accounts.get(id)?.disabled == true)
    )
}

fn is_closed_by_right(now: Correction?, user_id: Str, role: Role, news: News) -> Bool {
  later = now else return true
  is_author = later.proposal.author_id == user_id
  match later.status {
    :open => true
    :accepted => user_id != "" and not is_author
    :withdrawn => is_author
    :declined => role == :lead and not is_author
    :superseded => is_overtaken(later.proposal.subject, news)
    :undone => false  // Only the history says that.
  }
}

// Whether a proposal is still open that this save has overtaken.
fn State.has_overtaken(self, news: News) -> Bool {
  claim result == any number: Int {
    @corrections.row(number) is some(it)
      and it.status == :open
      and is_overtaken(it.proposal.subject, news)
  }

  @corrections.all_by(it => it.open).values().any(it => is_overtaken(it.proposal.subject, news))
}

fn is_overtaken(subject: Subject, news: News) -> Bool {
  match subject {
    :marks(changes, _) => (news.made is some(:marks(winner, _)) and overlap(changes, winner))
      or (news.undone is some(back) and overlap(changes, back))
    :trees(change) => (news.made is some(:trees(winner))
        and winner.target().id == change.target().id)
      or (news.species is some(name)
        and change.after() is some(now)
        and not now.tree.species().has(name))
  }
}

fn overlap(one: MarkChanges, other: MarkChanges) -> Bool {
  one.species == other.species and one.by_trait.any((name, _) => other.by_trait.has(name))
}
