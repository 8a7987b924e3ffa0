// These tests break each rule in `State.rules` on purpose. The mutations never do, so nothing else
// would notice if a rule were weakened or removed.
import ../share/study { cell, small_study }

fn draft_state() -> State { State { study: small_study() } }
fn open_state() -> State { State { study: Study { ..small_study(), is_open: true } } }

// Returns the name of the first rule that this edit breaks, if any.
fn broken_by(before: State, user_id: Str, make_edit: fn(edit State)) -> Text? {
  role: Role = if user_id == "lead" { :lead } else { :researcher }
  var after = copy before, tx = saved_state.fake_tx(user_id, Moment.epoch(), role.rank())
  make_edit(edit after)
  saved_state.run_rules(before, after, edit tx)
  tx.broken_rule.map(rule => "{rule.text()}")
}

test "only a lead can set someone else's name" {
  expect broken_by(State {}, each("ann", "lead"), db => db.put_name("ann", "Ann")) is none
  expect broken_by(State {}, "bo", db => db.put_name("ann", "Ann"))
    == "only a lead can set someone else's name"
}

test "only a lead enters the table and the trees" {
  var changed = small_study()
  match each(0..4) {
    0 => changed.matrix.set(cell("Mei", "Beak"), :present)
    1 => changed.matrix.traits.push("Tail")
    2 => changed.candidates.truncate(1)
    else => changed.is_open = true
  }

  expect broken_by(draft_state(), "lead", db => db.put_study(changed)) is none
  expect broken_by(draft_state(), "ann", db => db.put_study(changed))
    == "only a lead enters the table and the trees"
}

test "an open table stays open and whole" {
  rule = "an open table stays open and whole"
  expect broken_by(open_state(), "lead", db => { db.study.is_open = false }) == rule
  expect broken_by(open_state(), "lead", db => db.study.matrix.traits.truncate(3)) == rule
}

test "every tree names each species once" {
  var changed = small_study()
  changed.candidates[0].tree = :pair(:tip("Mei"), copy changed.candidates[0].tree)
  expect broken_by(draft_state(), "lead", db => db.put_study(changed))
    == "every tree names each species once"
}
