// Who may see and do what. State's fields are private to this module, and each way of reading them
// takes a User. A visitor doesn't have one, so an export that's open to visitors can't leak them.
part of state

pub fn is_lead(rank: Int) -> Bool { rank >= Role.lead.rank() }

pub fn State.name_of(self, _reader: User, person_id: Str) -> UserName {
  @names.get(person_id) else panic("every account is given a name")
}

// Reviews are shown under people's names, so nobody may pass for a colleague.
pub fn State.check_name_is_free(self, _reader: User, name: Str, person_id: Str) {
  for row in @names.all() {
    if row.key() != person_id and unicode.name_key(row.value()) == unicode.name_key(name) {
      fail calls.invalid("Someone on the team already has that name. Add an initial.")
    }
  }
}

pub fn State.study_for(self, _reader: User) -> read Study {
  from self

  @study
}

pub fn State.study_to_edit(self, tx: saved_state.Tx) -> Study {
  if not is_lead(tx.role) { fail calls.forbidden("Only the team's lead can do that.") }
  @study
}

pub fn State.draft_to_edit(self, tx: saved_state.Tx) -> Study {
  study = @study_to_edit(tx)
  if study.is_open {
    fail calls.forbidden(
      "The table is open for review, so what's in it changes only by a correction."
    )
  }

  study
}
