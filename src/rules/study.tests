import ../../share/examples { beak, cell, small_study }

test "only a lead enters the table and the trees" {
  var changed = small_study()
  match each(0..4) {
    0 => changed.matrix.set(cell("Mei", "Beak"), :present)
    1 => changed.matrix.traits.push("Tail")
    2 => changed.candidates.truncate(1)
    else => changed.is_open = true
  }

  expect broken_by(draft_state(), "lead", db => record(edit db, changed, :opened)) is none
  expect broken_by(draft_state(), "ann", db => record(edit db, changed, :opened))
    == "only a lead enters the table and the trees"
}

test "an open table stays open and whole" {
  rule = "an open table stays open and whole"
  expect broken_by(open_state(), "lead", db => { db.study.is_open = false }) == rule
  expect broken_by(open_state(), "lead", db => db.study.matrix.traits.truncate(3)) == rule
}

test "an open table's marks change only by a correction or its undo" {
  expect broken_by(open_state(), "lead", db => db.study.matrix.set(beak().cell, :present))
    == "an open table's marks change only by a correction or its undo"
}

test "an open study's trees change only by a proposal or a new species" {
  changed = tree_changes()[each(0..5)].made_in(three_trees())
  for saved in [changed, changed.with_species("Rex", "Yi")] {
    expect broken_by(
      three_tree_state(),
      "lead",
      db => record(edit db, saved, :added_species("Rex", "Yi")),
    ) == "an open study's trees change only by a proposal or a new species"
  }
}

// It takes a stray mark to break this, which the rule above wouldn't have let anyone save.
test "adding a species or a trait changes no score" {
  was = open_state().study
    .with_mark(cell("Rex", "Beak"), :present)
    .with_mark(cell("Mei", "Tail"), :present)
    .with_mark(cell("Yi", "Tail"), :absent)
  additions: List<(Study, Event)> = [
    (was.with_species("Rex", "Yi"), :added_species("Rex", "Yi")),
    (was.with_trait("Tail"), :added_trait("Tail")),
  ]

  for (now, event) in additions {
    expect broken_by(State { study: was }, "lead", db => record(edit db, now, event))
      == "adding a species or a trait changes no score"
  }
}

// ## Invariants

test "every tree names each species once" {
  var changed = small_study()
  changed.candidates[0].tree = :pair(:tip("Mei"), copy changed.candidates[0].tree)
  expect broken_by(draft_state(), "lead", db => db.put_draft(changed))
    == "every tree names each species once"
}

test "an open study has at least two trees" {
  var study = open_state().study
  removal = TreeChange.remove(study.candidates.remove(1))
  expect broken_by(with_leads(open_state().study, removal, ["bo", "cy"]), "bo", force_acceptance)
    == "an open study has at least two trees"

  study.is_open = false
  expect broken_by(draft_state(), "lead", db => db.put_draft(study)) is none
  expect broken_by(
    State { study },
    "lead",
    db => record(edit db, Study { ..study, is_open: true }, :opened),
  ) == "an open study has at least two trees"
}

test "the table lists each name once" {
  twice = each(small_study().with_trait("Wings"), small_study().with_species("Mei", "Yi"))
  expect broken_by(draft_state(), "lead", db => db.put_draft(twice))
    == "the table lists each name once"
}

test "every mark is in the table" {
  stray = small_study().with_mark(each(cell("Rex", "Wings"), cell("Mei", "Tail")), :present)
  expect broken_by(draft_state(), "lead", db => db.put_draft(stray)) == "every mark is in the table"
}
