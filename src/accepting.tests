import tasks
import server/scenarios { TestClient, kill, start }
import ../share/examples { beak, cell, claws, crest, east, forget_claws, restore_claws }
import ../share/matrix { Cell }
import ../share/review { Change }
import ../share/study { WrittenTree }
import ./corrections
import ./helpers/proposals {
  accept_as, acceptance, addition, approve, approved, carry, needs_two_for_lead, proposed,
  rewriting,
}
import ./helpers/readings { details, leaders, scores }
import ./helpers/sample_changes { foot }
import ./helpers/teams { Team, sample_team, small_team }
import ./main { play }
import ./people
import ./reviewing

// As the list counts them, and as the proposal's own page does.
fn approvals_shown(reader: TestClient, number: Int) -> (Int, Int) {
  listed = reader.send(Server.corrections.list()).first_where(it => it.number == number) else never
  (listed.approvals, details(reader, number).summary.approvals)
}

test "a correction that leaves the lead alone needs one reviewer" with scenarios {
  play(() => {
    Team { lead, ann, bo, .. } = small_team()
    number = proposed(ann, [beak()])
    expect accept_as(lead, number) fails e and e.message == "A reviewer has to approve this first."
    approve(bo, number)
    expect scores(ann) == [3, 4]
    expect accept_as(ann, number) fails e and e.message == "You can't accept your own correction."
    accept_as(bo, number)
    expect scores(ann) == [4, 5]
    expect accept_as(lead, number) fails e and e.message.contains("already been accepted")
  })
}

test "a correction that changes the lead needs two different reviewers, who still approve"
    with scenarios {
  play(() => {
    Team { lead, ann, bo, .. } = small_team()
    number = approved(ann, [crest()], [bo, bo])
    expect accept_as(lead, number) fails e and e.message == needs_two_for_lead
    approve(lead, number)
    bo.send(Server.reviewing.give_verdict(number, :object, "I misread the slab."))
    expect accept_as(lead, number) fails e and e.message == needs_two_for_lead
    approve(bo, number)
    accept_as(lead, number)
    expect scores(ann) == [4, 4]
  })
}

test "the reviewers that are needed follow the table, down and up again" with scenarios {
  play(() => {
    Team { lead, ann, bo, .. } = small_team()
    number = approved(ann, [claws()], [bo])
    expect details(ann, number).effect?.reviewers_needed() == 2
    accept_as(lead, approved(ann, [forget_claws()], [bo]))
    from_old_screen = acceptance(bo, number)

    if each(true, false) {
      accept_as(lead, approved(ann, [restore_claws()], [bo]))
      expect bo.send(from_old_screen) fails e and e.message == needs_two_for_lead
    } else {
      bo.send(from_old_screen)
      expect details(ann, number).summary.status == :accepted
    }
  })
}

test "a tree that's added after the review counts too" with scenarios {
  play(() => {
    Team { lead, ann, bo, .. } = small_team()
    change = Change {
      ..crest(),
      cell: Cell { species: "Zuolong", trait_name: "Crest" },
      from: :absent,
    }

    number = approved(ann, [change], [bo])
    from_old_screen = acceptance(bo, number)
    expect details(ann, number).effect?.reviewers_needed() == 1

    // This is North with another root, so it ties with North whatever the marks are.
    west = WrittenTree { name: "West", pairs: "(Zuolong, (Dilong, (Mei, Yi)))" }
    carry(lead.send(addition(west)), [ann, bo])

    expect bo.send(from_old_screen) fails e and e.code == "changed_elsewhere"
    accept_as(bo, number)
    expect scores(ann) == [3, 4, 3]
  })
}

test "a tree that's added or edited after the review can call for a second reviewer"
    with scenarios {
  play(() => {
    Team { lead, ann, bo, .. } = small_team()
    crested = Change { cell: cell("Zuolong", "Crest"), from: :absent, to: :present }
    accept_as(lead, approved(ann, [crested], [bo]))

    // This leaves a crest on just Mei and Zuolong, which only East pairs.
    number = approved(ann, [Change { ..crest(), to: :absent }], [bo])
    from_old_screen = acceptance(bo, number)
    expect details(ann, number).effect?.reviewers_needed() == 1

    carry(lead.send(if each(true, false) { addition(east) } else { rewriting(lead, 1, east) }), [
      ann,
      bo,
    ])

    expect details(ann, number).effect?.reviewers_needed() == 2
    expect bo.send(from_old_screen) fails e and e.message == needs_two_for_lead
    expect accept_as(bo, number) fails e and e.message == needs_two_for_lead
    expect leaders(ann) == ["North"]

    approve(lead, number)
    accept_as(bo, number)
    expect leaders(ann) == ["North", "East"]
  })
}

test "an approval counts only while its account is enabled, until the correction closes"
    with scenarios {
  play(() => {
    Team { lead, ann, bo, cy, cy_id } = sample_team()
    number = approved(ann, [foot()], [bo, cy])
    from_old_screen = acceptance(bo, number)
    lead.send(Server.people.set_disabled(cy_id, true))
    expect bo.send(from_old_screen) fails e and e.message == needs_two_for_lead
    expect approvals_shown(bo, number) == (1, 1)

    lead.send(Server.people.set_disabled(cy_id, false))
    accept_as(bo, number)
    expect scores(ann) == [20, 21, 20]

    lead.send(Server.people.set_disabled(cy_id, true))
    kill()
    start([])
    expect details(ann, number).summary.status == :accepted
    expect approvals_shown(bo, number) == (2, 2)
  })
}

test "however a correction closes, it keeps the count that it closed with" with scenarios {
  play(() => {
    Team { lead, ann, bo, cy, cy_id } = sample_team()
    number = approved(ann, [foot()], [lead, bo, cy])
    lead.send(Server.people.set_disabled(cy_id, true))
    match each(0..4) {
      0 => accept_as(bo, number)
      1 => ann.send(Server.reviewing.withdraw(number))
      2 => lead.send(Server.reviewing.decline(number, "That's a cast."))
      else => accept_as(bo, approved(ann, [foot()], [lead, bo]))
    }

    lead.send(Server.people.set_disabled(cy_id, false))
    expect approvals_shown(bo, number) == (2, 2)
    expect details(bo, number).reviews.map(it => it.is_discounted) == [false, false, true]
  })
}

test "an acceptance that races a disabling counts the approval, or is refused" with scenarios {
  play(() => {
    Team { lead, ann, bo, cy, cy_id } = sample_team()
    number = approved(ann, [foot()], [bo, cy])
    racing = [(bo, acceptance(bo, number)), (lead, Server.people.set_disabled(cy_id, true))]
    simulate(only: [], () => {
      replies = tasks.map_index(2, i => racing[i].0.post_call(racing[i].1))
      if replies[0].status() == 200 {
        expect approvals_shown(ann, number) == (2, 2) and scores(ann) == [20, 21, 20]
      } else {
        expect replies[0].contains(needs_two_for_lead)
        expect approvals_shown(ann, number) == (1, 1) and scores(ann) == [20, 22, 21]
      }
    })
  })
}

test "of two corrections that only change the lead together, one waits, even in a race"
    with scenarios {
  play(() => {
    Team { lead, ann, bo, .. } = small_team()
    accept_as(lead, approved(ann, [forget_claws()], [bo]))
    first = approved(ann, [claws()], [bo])
    second = approved(ann, [restore_claws()], [lead])
    racing = [(bo, acceptance(bo, first)), (lead, acceptance(lead, second))]
    simulate(only: [], () => {
      replies = tasks.map_index(2, i => racing[i].0.post_call(racing[i].1))
      expect replies.count(reply => reply.status() == 200) == 1
      expect replies.count(reply => reply.contains(needs_two_for_lead)) == 1
    })

    expect scores(ann) == [3, 4]
  })
}

test "nobody accepts over an objection that they haven't seen" with scenarios {
  play(() => {
    Team { lead, ann, bo, .. } = small_team()
    number = approved(ann, [beak()], [bo])
    from_old_screen = acceptance(bo, number)
    lead.send(Server.reviewing.give_verdict(number, :object, "That's a cast."))
    expect bo.send(from_old_screen) fails e and e.code == "changed_elsewhere"
    accept_as(bo, number)
  })
}

test "accepting a correction supersedes the others for that mark, and no more" with scenarios {
  play(() => {
    Team { lead, ann, bo, .. } = small_team()
    (winner, unrelated) = (approved(ann, [beak()], [bo]), proposed(ann, [crest()]))
    rival = approved(bo, [Change { ..beak(), to: :absent }], [ann])
    from_old_screen = acceptance(ann, rival)
    accept_as(lead, winner)
    expect ann.send(from_old_screen) fails e and e.message.contains("already been superseded")
    expect details(ann, unrelated).summary.status == :open
  })
}

test "an acceptance is saved whole and once, even if the server crashes or its disk fails"
    with scenarios {
  set_time_limit(5m)
  play(() => {
    Team { ann, bo, .. } = small_team()
    number = approved(ann, [beak()], [bo])
    (same_call, call) = (bo.with_header("idempotency-key", "once"), acceptance(bo, number))
    _ = simulate(() => same_call.post_call(call))
    same_call.send(call)
    kill()
    start([])
    expect scores(ann) == [4, 5]
    expect details(ann, number).remarks.map(it => it.deed)
      == [:reviewed(:approve), :closed(:accepted)]
  })
}
