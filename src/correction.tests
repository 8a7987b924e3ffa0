import ../share/examples { beak, small_study, together }

test "a correction that was saved before trees had proposals keeps all that it said" {
  (at, specimen, reasoning) = (Moment.epoch() + 1h, "IVPP V14243", "The snout is whole.")
  saved = ProposalV1 { author_id: "ann", at, change: beak(), specimen, reasoning }
  expect Proposal.upgrade(ProposalV2.upgrade(saved))
    == Proposal { author_id: "ann", at, subject: :marks(together([beak()]), specimen), reasoning }
}

test "so does a proposal about a tree that was saved when a correction had one mark" {
  (at, change) = (Moment.epoch() + 1h, TreeChange.remove(small_study().candidates[1]))
  saved = ProposalV2 { author_id: "lead", at, subject: :trees(change), reasoning: "Why." }
  expect Proposal.upgrade(saved)
    == Proposal { author_id: "lead", at, subject: :trees(change), reasoning: "Why." }
}
