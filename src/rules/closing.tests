import ../../share/examples { beak, cell, claws, crest, dilongs_beak }
import ../../share/review { Change }

test "a correction closes with the approvals that counted" {
  (accounts, cy) = one_disabled()
  choices: List<List<Text>> = [[cy], [], [cy, "bo"]]
  for discounted in choices {
    broken = broken_among(accounts, with_proposal([beak()], ["bo", cy]), "ann", db => {
      close(edit db, :withdrawn)
      _ = db.corrections.update(1, it => { it.final_discounted = discounted })
    })

    expect broken
      == if discounted == [cy] {
        none
      } else {
        some("a correction closes with the approvals that counted")
      }
  }
}

// Lists who can give a correction of Ann's this status. A visitor or a job has no id.
fn who_may_close(status: Status) -> List<Text> {
  people: List<Text> = ["ann", "bo", "lead", ""]
  people.filter(user_id => {
    broken = broken_by(with_proposal([beak()], ["bo"]), user_id, db => {
      if status is :accepted { accept_by(edit db, user_id) } else { close(edit db, status) }
    })

    expect broken is none or broken == "a correction is closed only by someone who may"
    broken is none
  })
}

test "a correction is closed only by someone who may" {
  expect who_may_close(:accepted) == ["bo", "lead"]
  expect who_may_close(:withdrawn) == ["ann"]
  expect who_may_close(:declined) == ["lead"]
  expect who_may_close(:superseded) == []
  expect who_may_close(:undone) == []

  var before = with_proposal([beak()], [])
  _ = before.corrections.update(1, it => { it.proposal.author_id = "lead" })
  expect broken_by(before, "lead", db => close(edit db, :declined))
    == "a correction is closed only by someone who may"
}

// Has Bo accept correction 1, which is for a beak, and leave correction 2 with this status.
fn broken_by_leaving(other: Change, status: Status) -> Text? {
  var before = with_proposal([beak()], ["bo"])
  before.put_correction(2, anns([other], []))
  broken_by(before, "bo", db => {
    force_acceptance(edit db)
    db.put_correction(2, Correction { ..anns([other], []), status })
  })
}

test "accepting a correction closes its rivals, and no others" {
  rival = Change { ..beak(), to: :absent }
  expect broken_by_leaving(rival, :superseded) is none
  expect broken_by_leaving(rival, :open) == "a change closes the proposals that it overtakes"
  expect broken_by_leaving(crest(), :open) is none
  expect broken_by_leaving(crest(), :superseded) == "a correction is closed only by someone who may"
}

// Expects the rules to allow `make_edit` to leave number 2 open or superseded, but not both.
fn expect_overtaken(before: State, user_id: Str, is_overtaken: Bool, make_edit: fn(edit State)) {
  left_open = broken_by(before, user_id, make_edit)
  superseded = broken_by(before, user_id, db => {
    make_edit(edit db)
    _ = db.corrections.update(2, it => { it.status = :superseded })
  })

  if is_overtaken {
    expect left_open == "a change closes the proposals that it overtakes" and superseded is none
  } else {
    expect left_open is none and superseded == "a correction is closed only by someone who may"
  }
}

test "one shared mark is enough to be superseded, even if the two agree" {
  others: List<(List<Change>, Bool)> = [
    ([dilongs_beak(), claws()], true),
    ([Change { ..crest(), to: :absent }], true),
    ([dilongs_beak()], false),
    ([Change { cell: cell("Yi", "Crest"), from: :absent, to: :present }], false),
  ]
  for (changes, shares_one) in others {
    var before = with_proposal([crest(), claws()], ["bo", "cy"])
    before.put_correction(2, anns(changes, []))
    expect_overtaken(before, "bo", shares_one, force_acceptance)
  }
}

test "an undo closes the corrections that share a mark with it, and no others" {
  others: List<(List<Change>, Bool)> = [
    (back([dilongs_beak()]) + [claws()], true),
    ([claws()], false),
    ([beak()], false),
  ]
  for (changes, shares_one) in others {
    var before = with_accepted(dilongs_marks())
    before.put_correction(2, anns(changes, []))
    expect_overtaken(before, "bo", shares_one, db => force_undo(edit db, back(dilongs_marks())))
  }
}

test "a proposal is superseded by another about its tree, or a species that its new tree lacks" {
  at = each(0..5)
  var before = with_leads(three_trees(), tree_changes()[4], ["bo", "cy"])
  before.put_correction(2, leads(tree_changes()[at], []))
  expect_overtaken(before, "bo", at >= 3, force_acceptance)

  grown = three_trees().with_species("Rex", "Yi")
  expect_overtaken(
    before,
    "lead",
    at is 0 | 1 | 3,
    db => record(edit db, grown, :added_species("Rex", "Yi")),
  )
}
