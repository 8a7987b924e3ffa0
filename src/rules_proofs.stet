// Why the lead never changes without two approvals.
part of state

// A new species or trait changes no score, and so no leader.
proof fn scores_decide_the_lead(before: Study, after: Study) {
  claim if scores_of(before) returns a
      and scores_of(after) returns b
      and a == b
      and which_lead(before) returns x
      and which_lead(after) returns y {
    x == y
  }
}

// An acceptance with only one approval is a correction that leaves the same trees leading.
proof fn review_guards_the_lead(
  accepted: Correction?,
  before: Study,
  after: Study,
  accounts: Members,
) {
  claim if accepted?.status == :accepted
      and has_its_reviewers(accepted, before, after, accounts) returns true
      and is_carried_out(accepted, before, after) returns true
      and keeps_its_lead(before, after, accepted, accounts) returns is_kept {
    is_kept
  }
}
