// How far a correction has got.
import ../../src/corrections { Summary }

// `needed` is how many reviewers it takes today.
pub view StatusBadge(summary: Summary, needed: Int) {
  match summary.status {
    :open if summary.approvals >= needed => <span class="badge primary">"Ready to accept"</span>
    :open => <span class="badge">
      "{summary.approvals} of {needed.with_noun("approval", "approvals")}"
    </span>
    :accepted => <span class="badge success">"Accepted"</span>
    :declined => <span class="badge danger">"Declined"</span>
    :withdrawn => <span class="badge">"Withdrawn"</span>
    :superseded => <span class="badge">"Superseded"</span>
  }
  if summary.objections > 0 {
    <span class="badge danger">{summary.objections.with_noun("objection", "objections")}</span>
  }
}
