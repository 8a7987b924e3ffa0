import ../../share/examples { crest }

test "the lead never changes without two approvals" {
  before = with_proposal([crest()], ["bo", "ann"])
  var accepted = copy before, edited = copy before
  force_acceptance(edit accepted)
  edited.study.matrix.set(crest().cell, :present)
  for after in [accepted, edited] {
    expect first_broken(before, after, tx_for("bo", no_accounts())) == lead_rule
  }
}

test "neither marks nor trees get round it, and only enabled reviewers other than the author count" {
  (was, (accounts, cy)) = (three_trees(), one_disabled())
  swapped = Study {
    ..was,
    candidates: was.candidates.map(it => Candidate { ..it, id: "new-{it.id}" }),
  }

  for now in [was.with_mark(crest().cell, :present), tree_changes()[4].made_in(was), swapped] {
    expect keeps_its_lead(was, now, anns([crest()], ["bo", "lead"]), accounts)
    expect not keeps_its_lead(was, now, none, accounts)
    expect not keeps_its_lead(was, now, anns([crest()], ["bo", "ann", cy]), accounts)
  }
}
