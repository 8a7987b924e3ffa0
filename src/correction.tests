import ./reviewing { beak }

test "a correction that was saved before trees had proposals keeps all that it said" {
  (at, specimen, reasoning) = (Moment.epoch() + 1h, "IVPP V14243", "The snout is whole.")
  saved = ProposalV1 { author_id: "ann", at, change: beak(), specimen, reasoning }
  expect Proposal.upgrade(saved)
    == Proposal { author_id: "ann", at, subject: :mark(beak(), specimen), reasoning }
}
