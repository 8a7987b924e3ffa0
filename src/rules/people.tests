import system

test "only a lead can set someone else's name" {
  expect broken_by(State {}, each("ann", "lead"), db => db.put_name("ann", "Ann")) is none
  expect broken_by(State {}, "bo", db => db.put_name("ann", "Ann"))
    == "only a lead can set someone else's name"
}

// Returns the id of a new account, which hasn't joined yet.
fn invitee_in(edit tx: saved_state.Tx, name: Str) -> Text {
  members.add_account(edit tx, "{name}@example.com", members.no_password(), database).id
}

// Hashing a password reads the store's options, so this opens one on a disk of its own.
fn let_join(edit tx: saved_state.Tx, id: Str) {
  with Fs, Disk = system.FakeDisk() {
    with saved_state.Store = database.open_in("data") {
      password = members.hash_password("a-password", database)
      members.set_password(edit tx, id, password, members.allowed_by_app(), database)
    }
  }
}

test "an invitation names its sender, who stays named once it's used" {
  rule = "an invitation names its sender, who stays named once it's used"
  var tx = saved_state.fake_tx("lead", Moment.epoch()), before = State {}
  (dee, eve) = (invitee_in(edit tx, "dee"), invitee_in(edit tx, "eve"))
  members.set_role(edit tx, dee, Role.lead.rank(), members.allowed_by_app(), database)
  expect broken_among(tx.members, before, dee, db => db.inviters.put(eve, dee)) is none
  expect broken_among(tx.members, before, "bo", db => db.inviters.put(eve, dee)) == rule

  before.inviters.put(eve, "bo")
  let_join(edit tx, eve)
  expect broken_among(tx.members, before, dee, db => db.inviters.put(eve, dee)) == rule
  expect broken_among(tx.members, before, dee, db => db.inviters.remove(eve)) == rule
}

test "an unused invitation's sender is an enabled lead" {
  var tx = saved_state.fake_tx("lead", Moment.epoch()), db = State {}
  (dee, eve) = (invitee_in(edit tx, "dee"), invitee_in(edit tx, "eve"))
  members.set_role(edit tx, dee, Role.lead.rank(), members.allowed_by_app(), database)
  db.inviters.put(eve, dee)
  expect broken_among(tx.members, db, "lead", _ => {}) is none

  match each(0..3) {
    0 => members.disable(edit tx, dee, members.allowed_by_app(), database)
    1 => members.set_role(edit tx, dee, Role.researcher.rank(), members.allowed_by_app(), database)
    else => members.remove_account(edit tx, dee, members.allowed_by_app(), database)
  }

  expect broken_among(tx.members, db, "lead", _ => {})
    == "an unused invitation's sender is an enabled lead"
  let_join(edit tx, eve)
  expect broken_among(tx.members, db, "lead", _ => {}) is none
}
