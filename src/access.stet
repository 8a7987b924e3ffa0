// Who may see and do what. State's fields are private to this module, and each way of reading them
// takes a User. A visitor doesn't have one, so an export that's open to visitors can't leak them.
part of state

pub fn is_lead(user: User) -> Bool { user.role >= Role.admin.rank() }

pub fn State.name_of(self, _reader: User, person_id: Str) -> Text { @names.get(person_id) else "" }

pub fn State.study_for(self, _reader: User) -> read Study {
  from self

  @study
}
