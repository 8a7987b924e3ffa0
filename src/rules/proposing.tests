import ../../share/examples { beak, cell, claws, crest, together }
import ../../share/review { Change }

test "a proposal never changes, nor does a closed correction" {
  rule = "a proposal never changes, nor does a closed correction"
  var before = with_proposal([crest()], ["bo"])
  swapped = anns([Change { ..crest(), to: :absent }], ["bo"])
  expect broken_by(before, "ann", db => db.put_correction(1, swapped)) == rule
  expect broken_by(before, "ann", db => db.corrections.remove(1)) == rule

  before.put_correction(1, Correction { ..anns([crest()], []), status: :declined })
  expect broken_by(before, "ann", db => db.put_correction(1, anns([crest()], []))) == rule
}

test "people propose and review only as themselves, and never both" {
  rule = "people propose and review only as themselves, and never both"
  before = with_proposal([crest()], ["bo"])
  expect broken_by(before, "cy", db => db.put_correction(1, anns([crest()], ["bo", "cy"]))) is none
  expect broken_by(before, "bo", db => db.put_correction(1, anns([crest()], ["bo", "cy"]))) == rule
  expect broken_by(before, "ann", db => db.put_correction(1, anns([crest()], ["bo", "ann"])))
    == rule
  expect broken_by(before, "cy", db => db.put_correction(each(1, 2), anns([crest()], []))) == rule
  expect broken_by(before, "ann", db => db.put_correction(2, anns([crest()], ["bo"]))) == rule

  // A visitor or a job has no id.
  expect broken_by(before, "", db => db.put_correction(1, anns([crest()], ["bo", ""]))) == rule
}

test "a new proposal would change marks or a tree of an open study" {
  rule = "a new proposal would change marks or a tree of an open study"
  expect broken_by(open_state(), "ann", db => db.put_correction(1, anns([beak()], []))) is none
  expect broken_by(draft_state(), "ann", db => db.put_correction(1, anns([beak()], []))) == rule
  for added in [
    anns([Change { ..beak(), to: :unknown }], []),
    anns([Change { ..beak(), from: :absent }], []),
    anns([Change { ..beak(), cell: cell("Rex", "Beak") }], []),
    Correction { ..anns([beak()], []), status: :withdrawn },
  ] {
    expect broken_by(open_state(), "ann", db => db.put_correction(1, added)) == rule
  }
}

test "each of a new correction's marks would change, and it has at least one" {
  rule = "a new proposal would change marks or a tree of an open study"
  fair = anns([crest(), claws()], [])
  expect broken_by(open_state(), "ann", db => db.put_correction(1, fair)) is none
  for second in [
    Change { ..claws(), to: :unknown },
    Change { ..claws(), from: :absent },
    Change { ..claws(), cell: cell("Dilong", "Tail") },
  ] {
    added = anns([crest(), second], [])
    expect broken_by(open_state(), "ann", db => db.put_correction(1, added)) == rule
  }

  var empty = fair
  empty.proposal.subject = :marks(MarkChanges { species: "Dilong", by_trait: Map() }, "V1")
  expect broken_by(open_state(), "ann", db => db.put_correction(1, empty)) == rule
}

test "a new proposal about a tree names one that's there, and would change it" {
  north = three_trees().candidates[0]
  west = Candidate { ..north, id: "4", name: "West" }
  changes: List<TreeChange> = [
    :rewrite(north, north),
    :rewrite(north, west),
    :rewrite(Candidate { ..north, name: "Old" }, north),
    :remove(west),
  ]
  for change in changes {
    expect broken_by(three_tree_state(), "lead", db => db.put_correction(1, leads(change, [])))
      == "a new proposal would change marks or a tree of an open study"
  }
}

test "only a lead proposes a change to the trees" {
  var proposed = leads(tree_changes()[each(0..5)], [])
  expect broken_by(three_tree_state(), "lead", db => db.put_correction(1, proposed)) is none
  proposed.proposal.author_id = "ann"
  expect broken_by(three_tree_state(), "ann", db => db.put_correction(1, proposed))
    == "only a lead proposes a change to the trees"
}

test "a new proposal has a specimen or a reason" {
  var uncited = anns([beak()], [])
  uncited.proposal.subject = :marks(together([beak()]), "\u{200e}")
  rule = "a new proposal has a specimen or a reason"
  expect broken_by(open_state(), "ann", db => db.put_correction(1, uncited)) == rule

  var unexplained = leads(tree_changes()[0], [])
  unexplained.proposal.reasoning = "\u{200e}"
  expect broken_by(three_tree_state(), "lead", db => db.put_correction(1, unexplained)) == rule
}
