import ../../share/examples { beak, claws, crest, small_study, together }
import ../../share/review { Change }

test "the history is complete, and never rewritten" {
  rule = "the history is complete, and never rewritten"
  var before = open_state()
  before.put_study(saved_state.fake_tx("lead", Moment.epoch()), open_state().study, :opened)
  expect broken_by(before, "lead", db => db.study.matrix.traits.push("Tail")) == rule
  expect broken_by(before, "lead", db => db.history.remove(1)) == rule
  expect broken_by(draft_state(), "lead", db => db.put_draft(open_state().study)) == rule
}

// Each has the study before and after a change, and the event that's true of it.
fn leads_changes() -> List<(Study, Study, Event)> {
  two = open_state().study
  [
    (small_study(), two, :opened),
    (two, two.with_species("Rex", "Yi"), :added_species("Rex", "Yi")),
    (two, two.with_species("Rex", "Mei"), :added_species("Rex", "Mei")),
    (two, two.with_species("Tom", "Mei"), :added_species("Tom", "Mei")),
    (two, two.with_trait("Tail"), :added_trait("Tail")),
    (two, two.with_trait("Horn"), :added_trait("Horn")),
  ]
}

test "an entry names the change that was made, and no other" {
  changes = leads_changes()
  for (was, now, made) in changes {
    for (_, _, named) in changes {
      broken = broken_by(State { study: was }, "lead", db => record(edit db, now, named))
      expect broken == if named == made { none } else { some(true_entry) }
    }
  }
}

test "an entry can't cover for a second change, or for none" {
  for (was, now, event) in leads_changes() {
    var renamed = copy now
    renamed.candidates[0].name = "Best"
    for saved in [renamed, now.with_trait("Hidden"), was] {
      if not saved.is_open { continue }  // A draft has no history.
      is_renamed = was.is_open and saved == renamed
      expect broken_by(State { study: was }, "lead", db => record(edit db, saved, event))
        == if is_renamed {
          "an open study's trees change only by a proposal or a new species"
        } else {
          true_entry
        }
    }
  }
}

test "an entry has the true scores, time and correction" {
  slip = each(0..6)
  broken = broken_by(with_proposal([crest()], ["bo", "cy"]), "bo", db => {
    force_acceptance(edit db)
    var entry = db.history.get(1) else never, accepted = db.corrections.get(1) else never
    match slip {
      0 => entry.standings = scoring.standings(small_study())
      1 => entry.standings[1].is_leading = false
      2 => entry.at += 1s
      3 => entry.event = :changed_marks(1, together([Change { ..crest(), to: :absent }]))
      4 => accepted.final_effect = none
      else => accepted.final_effect = accepted.effect_on(db.study)
    }

    db.history.put(1, entry)
    db.put_correction(1, accepted)
  })

  expect broken == true_entry
}

test "an entry has all of a correction's marks" {
  for event in [Event.changed_marks(1, together([crest()])), :corrected(1, crest())] {
    broken = broken_by(with_proposal([crest(), claws()], ["bo", "cy"]), "bo", db => {
      force_acceptance(edit db)
      _ = db.history.update(1, entry => { entry.event = event })
    })

    expect broken
      == if event is :corrected(_, _) {
        "an open table's marks change only by a correction or its undo"
      } else {
        true_entry
      }
  }
}

test "an entry has the change to the trees that was made" {
  for made in tree_changes() {
    var events = tree_changes().filter(it => it != made).map(it => Event.changed_trees(1, it))
    events.push(:changed_marks(1, together([beak()])))
    for event in events {
      broken = broken_by(with_leads(three_trees(), made, ["bo", "cy"]), "bo", db => {
        force_acceptance(edit db)
        _ = db.history.update(1, entry => { entry.event = event })
      })

      expect broken == true_entry
    }
  }
}

test "each change to the study has a higher revision" {
  rule = "each change to the study has a higher revision"
  expect broken_by(draft_state(), "lead", db => db.study.candidates.truncate(1)) == rule
  expect broken_by(draft_state(), "lead", db => { db.revision -= 1 }) == rule
}
