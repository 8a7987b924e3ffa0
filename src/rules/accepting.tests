import ../../share/examples { beak, cell, claws, crest, dilongs_beak }
import ../../share/matrix { Mark }
import ../../share/review { Change }

test "an accepted correction does just what it proposed" {
  broken = broken_by(with_proposal([beak()], ["bo"]), "bo", db => {
    force_acceptance(edit db)
    db.study.matrix.set(crest().cell, :present)
  })

  expect broken == "an accepted correction does just what it proposed"
  expect broken_by(
    with_proposal([Change { ..beak(), from: :absent }], ["bo"]),
    "bo",
    force_acceptance,
  ) == broken
}

test "a correction to unknown can't leave its mark absent, or as it was" {
  change = Change { cell: cell("Mei", "Claws"), from: :present, to: :unknown }
  before = with_proposal([change], ["bo", "cy"])
  expect broken_by(before, "bo", force_acceptance) is none

  left: Mark = each(:absent, :present)
  broken = broken_by(before, "bo", db => {
    force_acceptance(edit db)
    db.study.matrix.set(change.cell, left)
  })

  expect broken == "an accepted correction does just what it proposed"
}

test "a correction is accepted whole, with no other mark, and from what its author saw" {
  rule = "an accepted correction does just what it proposed"
  before = with_proposal([crest(), claws()], ["bo", "cy"])
  expect broken_by(before, "bo", force_acceptance) is none
  for slip in [crest().cell, claws().cell, dilongs_beak().cell, cell("Yi", "Crest")] {
    broken = broken_by(before, "bo", db => {
      force_acceptance(edit db)
      db.study.matrix.set(slip, :unknown)
    })

    expect broken == rule
  }

  stale = with_proposal([crest(), Change { ..claws(), from: :absent }], ["bo", "cy"])
  expect broken_by(stale, "bo", force_acceptance) == rule
}

test "an accepted proposal makes its own change to the trees, and no other" {
  for proposed in tree_changes() {
    own = proposed.made_in(three_trees())
    var results = tree_changes().filter(it => it != proposed).map(it => it.made_in(three_trees()))
    results.extend([
      three_trees(),
      own.with_mark(beak().cell, :present),
      Study { ..own, candidates: own.candidates.reversed() },
    ])
    for saved in results {
      broken = broken_by(with_leads(three_trees(), proposed, ["bo", "cy"]), "bo", db => {
        force_acceptance(edit db)
        db.study = saved
      })

      expect broken == "an accepted correction does just what it proposed"
    }
  }
}

test "a correction needs a reviewer, or two to change the lead or a tree" {
  rule = "a correction needs a reviewer, or two to change the lead or a tree"
  expect broken_by(with_proposal([beak()], ["bo"]), "bo", force_acceptance) is none
  expect broken_by(with_proposal([crest()], ["bo", "cy"]), "bo", force_acceptance) is none
  expect broken_by(with_proposal([beak()], []), "lead", force_acceptance) == rule
  expect broken_by(with_proposal([crest()], ["bo"]), "lead", force_acceptance) == rule
  expect broken_by(with_proposal([crest()], ["bo", "ann"]), "bo", force_acceptance) == rule
}

test "a disabled account isn't a reviewer" {
  (accounts, cy) = one_disabled()
  for before in [with_proposal([beak()], [cy]), with_proposal([crest()], ["bo", cy])] {
    expect broken_by(before, "bo", force_acceptance) is none
    expect broken_among(accounts, before, "bo", force_acceptance)
      == "a correction needs a reviewer, or two to change the lead or a tree"
  }
}

test "the reviewers that a correction needs follow all its marks together" {
  expect broken_by(with_proposal([dilongs_beak(), crest()], ["bo"]), "bo", force_acceptance)
    == "a correction needs a reviewer, or two to change the lead or a tree"
}

test "any change to the trees needs two reviewers who are enabled, and aren't its author" {
  (change, (accounts, cy)) = (tree_changes()[each(0..5)], one_disabled())
  expect broken_by(with_leads(three_trees(), change, ["bo", cy]), "bo", force_acceptance) is none
  for other in ["bo", "lead", cy] {
    expect broken_among(
      accounts,
      with_leads(three_trees(), change, ["bo", other]),
      "bo",
      force_acceptance,
    ) == "a correction needs a reviewer, or two to change the lead or a tree"
  }
}
