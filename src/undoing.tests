// Undoing an accepted correction. These start from the sample, whose trees score 20, 22 and 21.
import tasks
import server/scenarios { TestClient, kill, start, wait }
import ../share/examples { cell, together }
import ../share/matrix { Mark }
import ../share/review { Change }
import ./corrections
import ./helpers/proposals { accept_as, acceptance, approved, carry, proposed, renaming, undoing }
import ./helpers/readings { details, marks_at, scores, scores_after, statuses, study_seen_by }
import ./helpers/sample_changes { anns_marks, claw, foot, forget_tail, groove, tail }
import ./helpers/teams { Team, after_anns, sample_team }
import ./history
import ./main { play }
import ./outline
import ./reviewing

with scenarios

// Expects the call to be refused and to change nothing, and returns why.
fn refusal(person: TestClient, call: calls.ExportCall<()>) -> Text {
  (study, steps) = (study_seen_by(person), person.send(Server.history.list()))
  listed = person.send(Server.corrections.list())
  person.send(call) catch e {
    expect study_seen_by(person) == study and person.send(Server.history.list()) == steps
    expect person.send(Server.corrections.list()) == listed
    return e.message
  }

  panic("it wasn't refused")
}

test "an undo puts the marks back, once, and the history keeps it and the acceptance" {
  play(() => {
    Team { ann, bo, .. } = after_anns()
    earlier = ann.send(Server.history.list())
    bo.send(undoing(1))
    if each(false, true) {
      kill()
      start([])
    }

    expect marks_at(ann, anns_marks()) == [:unknown, :absent] and scores(ann) == [20, 22, 21]
    steps = ann.send(Server.history.list())
    expect steps.size == 3 and steps[..2] == earlier[..]
    back = together([
      Change { ..claw(), from: :present, to: :unknown },
      Change { ..tail(), from: :present, to: :absent },
    ])

    expect steps[2].person == "bo" and steps[2].event == :undid_marks(1, back, "Wrong tab")
    expect steps[2].standings.map(it => it.score) == [20, 22, 21]

    page = details(ann, 1)
    expect statuses(ann) == [:undone] and page.summary.status == :undone and page.allowed.is_empty()
    expect page.reviews.map(it => (it.reviewer, it.verdict)) == [("bo", :approve)]
    expect scores_after(ann, 1) == [21, 24, 23]
    expect refusal(bo, undoing(1)) == "This correction has already been undone."
  })
}

test "only the person who accepted it can undo it, and they give a reason" {
  play(() => {
    Team { lead, ann, bo, cy, .. } = sample_team()
    accept_as(bo, approved(ann, anns_marks(), [bo, cy]))
    for other in [ann, cy, lead] {
      expect refusal(other, undoing(1)) == "Only the person who accepted a correction can undo it."
    }

    for blank in ["", " \n", "\u{200b}\u{2800}"] {
      expect refusal(bo, Server.undoing.undo(1, blank)) == "Say why you're undoing it."
    }

    expect scores(ann) == [21, 24, 23]
  })
}

test "there's less than 24 hours to undo it, from when it was accepted" {
  play(() => {
    Team { ann, bo, .. } = sample_team()
    number = approved(ann, anns_marks(), [bo])
    wait(2h)
    accept_as(bo, number)
    if each(true, false) {
      wait(23h + 59m)
      bo.send(undoing(1))
      expect scores(ann) == [20, 22, 21]
    } else {
      wait(24h)
      expect refusal(bo, undoing(1)).contains("only for 24 hours after it's accepted")
    }
  })
}

test "later changes to other marks stay" {
  play(() => {
    Team { ann, bo, cy, .. } = after_anns()
    accept_as(bo, approved(cy, [groove()], [bo]))
    expect scores(ann) == [21, 25, 24]
    bo.send(undoing(1))
    expect marks_at(ann, [groove()]) == [:present] and scores(ann) == [20, 23, 22]
  })
}

test "it can't be undone once a mark has changed again, even if that was changed back" {
  play(() => {
    Team { ann, bo, cy, .. } = after_anns()
    accept_as(bo, approved(cy, [forget_tail()], [bo]))
    why = "This can't be undone, since “Short tail” changed again after it was accepted."
    expect scores(ann) == [20, 23, 22] and refusal(bo, undoing(1)) == why
    expect marks_at(ann, [claw()]) == [:present]

    if each(true, false) {
      bo.send(undoing(2))
    } else {
      accept_as(bo, approved(cy, [Change { ..tail(), from: :unknown }], [bo]))
    }

    expect scores(ann) == [21, 24, 23] and refusal(bo, undoing(1)) == why
  })
}

test "a newly scored species goes back to unknown, and stays in the table and the trees" {
  play(() => {
    Team { lead, ann, bo, .. } = sample_team()
    lead.send(Server.outline.add_species("Yi", "Epidexipteryx"))
    before = study_seen_by(ann)
    row = List.filled_by(12, i => Change {
      cell: cell("Yi", before.matrix.traits[i]),
      from: :unknown,
      to: Mark.all.first_where(it => it.code[0] == "00??10?1?110"[i]) else never,
    })

    accept_as(bo, approved(ann, row, [bo]))
    expect scores(ann) == [22, 24, 23]
    bo.send(undoing(1))
    after = study_seen_by(ann)
    expect after.matrix.species == before.matrix.species and after.candidates == before.candidates
    expect marks_at(ann, row) == List.filled(12, Mark.unknown) and scores(ann) == [20, 22, 21]
  })
}

test "a change to a tree can't be undone, nor can a correction that wasn't accepted" {
  play(() => {
    Team { lead, ann, bo, cy, .. } = sample_team()
    carry(lead.send(renaming(lead, 1, "Early bird")), [bo, cy])
    expect refusal(bo, undoing(1)) == "A change to a tree can't be undone."

    (open, withdrawn) = (approved(ann, [claw()], [bo]), approved(ann, [tail()], [bo]))
    ann.send(Server.reviewing.withdraw(withdrawn))
    for number in [open, withdrawn] {
      expect refusal(bo, undoing(number)) == "Only an accepted correction can be undone."
    }

    expect refusal(bo, undoing(4)) == "There's no correction with that number."
  })
}

test "an undo can't change which tree leads, judged on the table as it stands" {
  play(() => {
    Team { ann, bo, cy, .. } = sample_team()
    why = "Undoing this would change which tree leads"
    accept_as(bo, approved(ann, [foot()], [bo, cy]))
    expect scores(ann) == [20, 21, 20] and refusal(bo, undoing(1)).starts_with(why)

    // With a claw, the first tree leads alone whatever the foot is.
    accept_as(bo, approved(ann, [claw()], [bo, cy]))
    bo.send(undoing(1))
    expect scores(ann) == [20, 23, 22]
  })
}

test "a correction that left the lead alone may come to decide it, and then can't be undone" {
  play(() => {
    Team { ann, bo, .. } = sample_team()
    for change in [claw(), foot()] { accept_as(bo, approved(ann, [change], [bo])) }
    expect refusal(bo, undoing(1)).starts_with("Undoing this would change which tree leads")
  })
}

test "an undo supersedes the open corrections that share a mark, and reopens none" {
  play(() => {
    Team { lead, ann, bo, cy, .. } = sample_team()
    _ = proposed(cy, [Change { ..claw(), to: :absent }])
    accept_as(bo, approved(ann, anns_marks(), [bo]))
    _ = (proposed(lead, [forget_tail(), groove()]), proposed(cy, [groove()]))
    bo.send(undoing(2))
    expect statuses(ann) == [:superseded, :undone, :superseded, :open]
  })
}

test "undoing isn't limited by the day's allowance, and doesn't count toward it" {
  set_time_limit(5m)
  play(() => {
    Team { ann, bo, .. } = after_anns()
    accept_as(bo, approved(ann, [groove()], [bo]))
    commenting = Server.reviewing.comment(proposed(ann, [foot()]), "Again.")
    for _ in 2..999 { bo.send(commenting) }
    bo.send(undoing(2))
    bo.send(commenting)
    expect bo.send(commenting) fails e and e.message.contains("Try again later")
    bo.send(undoing(1))
    expect scores(ann) == [20, 22, 21]
  })
}

test "an undo that races an acceptance of one of its marks wins or loses whole" {
  play(() => {
    Team { lead, ann, bo, cy, .. } = after_anns()
    rival = approved(cy, [forget_tail()], [lead])
    racing = [(bo, undoing(1)), (bo, undoing(1)), (lead, acceptance(lead, rival))]
    simulate(only: [], () => {
      replies = tasks.map_index(3, i => racing[i].0.post_call(racing[i].1))
      expect replies.count(reply => reply.status() == 200) == 1
      expect ann.send(Server.history.list()).size == 3
      if replies[2].status() == 200 {
        expect statuses(ann) == [:accepted, :accepted]
        expect marks_at(ann, anns_marks()) == [:present, :unknown]
      } else {
        expect statuses(ann) == [:undone, :superseded]
        expect marks_at(ann, anns_marks()) == [:unknown, :absent]
      }
    })
  })
}

test "a crash or a failing disk leaves all of an undo, or none" {
  set_time_limit(5m)
  play(() => {
    Team { ann, bo, cy, .. } = after_anns()
    _ = proposed(cy, [forget_tail()])
    _ = simulate(() => bo.post_call(undoing(1)))
    kill()
    start([])
    entries = ann.send(Server.history.list()).size
    if statuses(ann) == [:undone, :superseded] {
      expect marks_at(ann, anns_marks()) == [:unknown, :absent] and entries == 3
    } else {
      expect marks_at(ann, anns_marks()) == [:present, :present] and entries == 2
      expect statuses(ann) == [:accepted, :open]
    }
  })
}
