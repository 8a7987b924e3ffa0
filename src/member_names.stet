// Giving people their names. Reviews are shown under those, so nobody may pass for a colleague.
part of state

pub fn State.check_name_is_free(self, _reader: User, name: Str, person_id: Str) {
  if new_names.refusal(:person, name, @colleagues_names(person_id)) is some(why) {
    fail calls.invalid(why)
  }
}

// A lead who's added by the server's settings has no chance to choose a name.
pub fn State.name_new_lead(edit self, person_id: Str) {
  colleagues = @colleagues_names(person_id)
  var name: UserName = "Team lead", number = 1
  while new_names.refusal(:person, name, colleagues) is not none {
    number += 1
    name = "Team lead {number}"
  }

  @put_name(person_id, name)
}

fn State.colleagues_names(self, person_id: Str) -> List<Text> {
  @names.all().to_list().filter_map(((id, name)) => if id == person_id { none } else { Text(name) })
}
