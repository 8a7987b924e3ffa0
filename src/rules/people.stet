// The rules on people's names and invitations. These are checked on every save, and aren't proved.
part of state

fn check_people(before: State, after: State, edit tx: saved_state.Tx) {
  tx.guard_rule(
    "only a lead can set someone else's name",
    after.names.all_changes(before.names, (id, _, _) => id == tx.user_id)
      or tx.role >= Role.lead.rank(),
  )

  tx.guard_rule(
    "an invitation names its sender, who stays named once it's used",
    after.inviters.all_changes(before.inviters, (id, _, now) => is_true_inviter(id, now, tx)),
  )

  // A change to an account can break this too, so it looks at every row.
  tx.guard_rule(
    "an unused invitation's sender is an enabled lead",
    after.inviters.all()
      .to_list()
      .all(((id, inviter_id)) => is_backed_by(id, inviter_id, tx.members)),
  )
}

// `inviter_id` is none if the row is being removed, which goes with removing the account.
fn is_true_inviter(person_id: Str, inviter_id: Text?, tx: saved_state.Tx) -> Bool {
  account = tx.members.get(person_id) else return inviter_id is none
  account.invited and inviter_id == tx.user_id
}

fn is_backed_by(person_id: Str, inviter_id: Str, accounts: Members) -> Bool {
  accounts.get(person_id)?.invited != true
    or (accounts.get(inviter_id) is some(inviter)
      and not inviter.disabled
      and is_lead(inviter.role))
}
