// The rules on remarks, and on how much one person can post.
part of state

fn check_discussion(before: State, after: State, edit tx: saved_state.Tx) {
  remarks_are_own_and_fixed = tx.keeps_rule(
    "a remark is its writer's own, and never changes",
    after.remarks.all_changes(
      before.remarks,
      (_, was, now) => was is none and now?.person_id == tx.user_id,
    ),
  )
  proved require remarks_are_own_and_fixed

  objections_say_why = tx.keeps_rule(
    "a remark that objects or declines says why",
    after.remarks.all_changes(before.remarks, (_, _, now) => gives_its_reason(now)),
  )
  proved require objections_say_why

  tx.guard_rule(
    "nobody posts more than a day's allowance",
    after.recent_posts(tx) <= max(daily_posts, before.recent_posts(tx)),
  )
}

fn gives_its_reason(now: Remark?) -> Bool {
  added = now else return true
  added.deed is not (:reviewed(:object) | :closed(:declined)) or visible.shows_anything(added.note)
}

// Corrections, reviews and comments are never deleted, and a screen loads all of its own. So one
// person can add only this many in 24 hours, which gives a lead time to disable a runaway account.
const daily_posts = 1_000

fn State.recent_posts(self, tx: saved_state.Tx) -> Int {
  since = (tx.user_id, tx.now - 24h)
  @corrections.all_by(it => it.posted).under(tx.user_id).after(since).count()
    + @remarks.all_by(it => it.posted).under(tx.user_id).after(since).count()
}
