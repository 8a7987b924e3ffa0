import ../../share/examples { beak, crest }

test "a remark is its writer's own, and never changes" {
  rule = "a remark is its writer's own, and never changes"
  remark = Remark { person_id: "ann", at: Moment.epoch(), deed: :commented, note: "Look again." }
  var before = open_state()
  before.remarks.put((1, "a"), remark)
  expect broken_by(before, "bo", db => db.remarks.put((1, "b"), remark)) == rule
  expect broken_by(before, "ann", db => db.remarks.remove((1, "a"))) == rule
}

test "a remark that objects or declines says why" {
  deed: Deed = each(:reviewed(:object), :closed(:declined))
  remark = Remark { person_id: "lead", at: Moment.epoch(), deed, note: each("", "\u{200e}") }
  expect broken_by(open_state(), "lead", db => db.remarks.put((1, "a"), remark))
    == "a remark that objects or declines says why"
}

test "nobody posts more than a day's allowance" {
  remark = Remark { person_id: "ann", at: Moment.epoch(), deed: :commented, note: "Again." }
  var before = with_proposal([beak()], [])
  for i in 0..each(999, 1_500) { before.remarks.put((1, "{i}"), remark) }

  rule = "nobody posts more than a day's allowance"
  expect broken_by(before, "ann", db => db.remarks.put((1, "more"), remark)) == rule
  expect broken_by(before, "ann", db => db.put_correction(2, anns([crest()], []))) == rule
  expect broken_by(before, "ann", db => close(edit db, :withdrawn)) is none
}
