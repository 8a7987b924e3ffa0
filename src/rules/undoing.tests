import ../../share/examples { cell, claws, crest, dilongs_beak, together }
import ../../share/review { Change }

test "an undo is by the accepter, within 24 hours and with a reason" {
  (rule, undo) =
    ("an undo is by the accepter, within 24 hours and with a reason", back(dilongs_marks()))
  (recent, stale) =
    (with_accepted(dilongs_marks(), age: 24h - 1ms), with_accepted(dilongs_marks(), age: 24h))
  expect broken_by(recent, "bo", db => force_undo(edit db, undo)) is none
  expect broken_by(stale, "bo", db => force_undo(edit db, undo)) == rule
  expect broken_by(recent, "bo", db => force_undo(edit db, undo, reason: "\u{200e}")) == rule
  for user_id in ["ann", "cy", "lead", ""] {
    expect broken_by(recent, user_id, db => force_undo(edit db, undo, user_id: user_id)) == rule
  }

  var unaccepted = with_proposal(dilongs_marks(), ["bo"])
  close(edit unaccepted, :withdrawn)
  expect broken_by(unaccepted, "bo", db => force_undo(edit db, dilongs_marks())) == rule
}

test "an undo puts back all of its correction's marks, and no other" {
  before = with_accepted(dilongs_marks())
  [first, second] = back(dilongs_marks())[..] else never
  slips: List<List<Change>> = [
    [first],
    [first, second, Change { ..claws(), to: :absent }],
    [first, Change { ..second, to: :present }],
  ]
  for slip in slips {
    expect broken_by(before, "bo", db => force_undo(edit db, slip))
      == "an undo puts back just its correction's marks"
  }

  // Here the entry is right, and the table isn't.
  for slip in [first.cell, second.cell, claws().cell, cell("Yi", "Crest")] {
    broken = broken_by(before, "bo", db => {
      force_undo(edit db, [first, second])
      db.study.matrix.set(slip, :present)
      db.history.put(2, HistoryEntry {
        ..(db.history.get(2) else never),
        standings: scoring.standings(db.study),
      })
    })

    expect broken == true_entry
  }
}

test "no mark is put back once it has changed again" {
  (there, again) = (back([dilongs_beak()]), together([dilongs_beak()]))
  detours: List<List<Event>> = [
    [:changed_marks(2, together(there)), :changed_marks(3, again)],
    [:changed_marks(2, together(there)), :undid_marks(2, again, "Wrong tab")],
    [:corrected(2, there[0]), :corrected(3, dilongs_beak())],
    [:undid_marks(1, together(back(dilongs_marks())), "Wrong tab"), :changed_marks(2, again)],
  ]
  for events in detours {
    var before = with_accepted(dilongs_marks())
    for event in events { record(edit before, copy before.study, event) }
    expect broken_by(before, "bo", db => force_undo(edit db, back(dilongs_marks())))
      == "no mark is put back once it has changed again"
  }
}

test "a correction from when each had one mark can be undone too" {
  var before = with_accepted([dilongs_beak()])
  _ = before.history.update(1, entry => { entry.event = :corrected(1, dilongs_beak()) })
  expect before.standing_acceptance("bo", 1)?.changes == together([dilongs_beak()])
  expect broken_by(before, "bo", db => force_undo(edit db, back([dilongs_beak()]))) is none
}

test "an undo leaves the lead, the acceptance and its correction as they were" {
  expect broken_by(with_accepted([crest()]), "bo", db => force_undo(edit db, back([crest()])))
    == lead_rule

  slip = each(0..3)
  broken = broken_by(with_accepted(dilongs_marks()), "bo", db => {
    force_undo(edit db, back(dilongs_marks()))
    if slip == 0 {
      db.history.remove(1)
    } else {
      close(edit db, if slip == 1 { :open } else { :undone })
    }
  })

  expect broken
    == if slip == 0 {
      "the history is complete, and never rewritten"
    } else {
      "a proposal never changes, nor does a closed correction"
    }
}
