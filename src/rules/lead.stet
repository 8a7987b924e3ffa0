// The rule that the program exists for: which trees lead never changes without two approvals.
part of state

// This is the harm that review is there to stop, whichever kind of change would do it.
// `State.rules` asks it before anything else.
fn keeps_its_lead(before: Study, after: Study, accepted: Correction?, accounts: Members) -> Bool {
  not before.is_open
    or after == before
    or (accepted is some(it) and enabled_approvers(it, accounts) >= 2)
    or (has_same_ids(before, after) and which_lead(after) == which_lead(before))
}

fn which_lead(study: Study) -> List<Bool> { scoring.standings(study).map(it => it.is_leading) }

fn has_same_ids(before: Study, after: Study) -> Bool {
  after.candidates.size == before.candidates.size
    and every i in 0..before.candidates.size { after.candidates[i].id == before.candidates[i].id }
}

// ## Why it follows from the rules on accepting and on the study

// A new species or trait changes no score, and so no leader.
proof fn scores_decide_the_lead(before: Study, after: Study) {
  claim if scores_of(before) returns a
      and scores_of(after) returns b
      and a == b
      and which_lead(before) returns x
      and which_lead(after) returns y {
    x == y
  }
}

// An acceptance with only one approval is a correction that leaves the same trees leading.
proof fn review_guards_the_lead(
  accepted: Correction?,
  before: Study,
  after: Study,
  accounts: Members,
) {
  claim if accepted?.status == :accepted
      and has_its_reviewers(accepted, before, after, accounts) returns true
      and is_carried_out(accepted, before, after) returns true
      and keeps_its_lead(before, after, accepted, accounts) returns is_kept {
    is_kept
  }
}
