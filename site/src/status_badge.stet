// How far a correction has got.
import ../../src/corrections { Summary }
import ./topics { obstacle_to }

// `needed` is how many reviewers it takes today.
pub view StatusBadge(summary: Summary, needed: Int) {
  live is_blocked = obstacle_to(summary.topic) is not none

  match summary.status {
    :open if summary.approvals >= needed and not @is_blocked => <span class="badge primary">
      "Ready to accept"
    </span>
    :open => <span class="badge">
      "{summary.approvals} of {needed.with_noun("approval", "approvals")}"
    </span>
    :accepted => <span class="badge success">"Accepted"</span>
    :declined => <span class="badge danger">"Declined"</span>
    :withdrawn => <span class="badge">"Withdrawn"</span>
    :superseded => <span class="badge">"Superseded"</span>
    :undone => <span class="badge">"Undone"</span>
  }
  if @is_blocked { <span class="badge warning">"Can't be accepted yet"</span> }
  if summary.objections > 0 {
    <span class="badge danger">{summary.objections.with_noun("objection", "objections")}</span>
  }
}
