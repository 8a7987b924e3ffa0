import ../../share/examples { small_study }

test "no change gives two trees the same name" {
  (rule, name) =
    ("no change gives two trees the same name", each("North", " 'NORTH'\u{200b}", "‘North’"))
  var renamed = small_study(), added = small_study()
  renamed.candidates[1].name = name
  added.candidates.push(Candidate { ..renamed.candidates[1], id: "3" })
  for twins in [renamed, added] {
    expect broken_by(draft_state(), "lead", db => db.put_draft(twins)) == rule
    expect broken_by(State {}, "lead", db => db.put_draft(twins)) == rule

    // A study that already has such a pair can still be worked on.
    expect broken_by(State { study: twins }, "lead", db => db.put_draft(twins.with_trait("Tail")))
      is none
  }
}

test "no new name in the study reorders its letters" {
  name = "\u{202e}tseW"
  var renamed = small_study()
  renamed.candidates[1].name = name
  for study in [renamed, small_study().with_trait(name), small_study().with_species(name, "Yi")] {
    expect broken_by(draft_state(), "lead", db => db.put_draft(study))
      == "no new name in the study reorders its letters"

    // A study that already has such a name can still be worked on.
    expect broken_by(State { study }, "lead", db => db.put_draft(study.with_trait("Tail"))) is none
  }
}
