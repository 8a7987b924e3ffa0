// Reviewing and accepting a correction of many marks.
import tasks
import server/scenarios { kill, start }
import ../share/examples { cell }
import ../share/matrix { Mark }
import ../share/review { Change }
import ./helpers/proposals {
  accept_as, acceptance, approve, approved, needs_two_for_lead, proposed,
}
import ./helpers/readings { details, leaders, marks_at, scores, scores_after, statuses }
import ./helpers/sample_changes { claw, foot, groove, meis_foot, the_pair }
import ./helpers/teams { Team, sample_team }
import ./history
import ./main { play }

with scenarios

test "two marks that cancel out need one reviewer, though either alone may need two" {
  play(() => {
    Team { ann, bo, .. } = sample_team()
    changes = if each(true, false) { the_pair() } else { the_pair().reversed() }
    accept_as(bo, approved(ann, changes, [bo]))
    expect marks_at(ann, the_pair()) == [:absent, :present] and scores(ann) == [20, 22, 21]
    expect ann.send(Server.history.list()).size == 2
  })
}

test "two marks that change the lead only together need two reviewers" {
  play(() => {
    Team { ann, bo, cy, .. } = sample_team()
    accept_as(bo, approved(ann, [claw()], [bo]))
    expect scores(ann) == [20, 23, 22]
    teeth = Change { cell: cell("Mei", "Serrated teeth"), from: :absent, to: :present }
    both = [meis_foot(:absent), teeth]
    for alone in both {
      expect scores_after(ann, proposed(cy, [alone])) == [21, 23, 22]
    }

    number = approved(ann, both, [bo])
    expect scores_after(ann, number) == [22, 23, 22]
    expect accept_as(bo, number) fails e and e.message == needs_two_for_lead
    expect marks_at(ann, both) == [:unknown, :absent]

    approve(cy, number)
    accept_as(bo, number)
    expect marks_at(ann, both) == [:absent, :present]
    expect leaders(ann) == ["Anchiornis as a troodontid", "Anchiornis branches off first"]
  })
}

test "the whole is judged on the table as it stands when it's accepted" {
  play(() => {
    Team { ann, bo, cy, .. } = sample_team()
    number = approved(ann, the_pair(), [bo])
    from_old_screen = acceptance(bo, number)
    accept_as(bo, approved(cy, [meis_foot(:present)], [bo]))
    expect scores(ann) == [20, 22, 21] and statuses(ann) == [:open, :accepted]
    expect scores_after(ann, number) == [21, 22, 21]
    expect bo.send(from_old_screen) fails e and e.message == needs_two_for_lead
    expect accept_as(bo, number) fails e and e.message == needs_two_for_lead

    approve(cy, number)
    accept_as(bo, number)
    expect scores(ann) == [21, 22, 21]
  })
}

test "a correction that shares one mark is superseded whole, even if it agrees" {
  play(() => {
    Team { lead, ann, bo, cy, .. } = sample_team()
    _ = (proposed(ann, the_pair()), proposed(lead, [groove()]), proposed(cy, [claw()]))
    accept_as(bo, approved(cy, [claw()], [bo]))
    expect statuses(ann) == [:superseded, :open, :superseded, :accepted]
    expect marks_at(ann, the_pair()) == [:present, :present]
  })
}

test "of two that share a mark and race, one is accepted, and no reader sees part of either" {
  play(() => {
    Team { lead, ann, bo, cy, .. } = sample_team()
    first = approved(ann, the_pair(), [bo, lead])
    second = approved(cy, [Change { ..claw(), to: :absent }, groove()], [bo, lead])
    racing = [(bo, acceptance(bo, first)), (lead, acceptance(lead, second))]
    watched = [foot(), claw(), groove()]
    wholes: List<List<Mark>> = [[:absent, :present, :unknown], [:present, :absent, :present]]
    simulate(only: [], () => {
      seen = tasks.map_index(3, i => {
        if i < 2 { _ = racing[i].0.post_call(racing[i].1) }
        marks_at(ann, watched)
      })

      winner = statuses(ann).find(:accepted) else never
      expect statuses(ann)[1 - winner] == :superseded
      expect seen[0] == wholes[winner] and seen[1] == wholes[winner]
      expect seen[2] == wholes[winner] or seen[2] == [:present, :unknown, :unknown]
    })
  })
}

test "a crash or a failing disk leaves all of a correction's marks, or none" {
  set_time_limit(5m)
  play(() => {
    Team { ann, bo, .. } = sample_team()
    number = approved(ann, the_pair(), [bo])
    call = acceptance(bo, number)
    _ = simulate(() => bo.post_call(call))
    kill()
    start([])
    if statuses(ann) == [:accepted] {
      expect marks_at(ann, the_pair()) == [:absent, :present]
      expect ann.send(Server.history.list()).size == 2
    } else {
      expect marks_at(ann, the_pair()) == [:present, :unknown] and statuses(ann) == [:open]
      expect ann.send(Server.history.list()).size == 1
    }
  })
}

test "a superseded correction points to the one that closed it, and not an earlier or a later one" {
  play(() => {
    Team { ann, bo, cy, .. } = sample_team()
    accept_as(bo, approved(cy, [groove()], [bo]))
    forgetting = Change { ..groove(), from: :present, to: :unknown }
    loser = proposed(ann, [claw(), forgetting])
    winner = approved(cy, [claw()], [bo])
    expect details(ann, loser).would_supersede.map(it => it.number) == [winner]
    accept_as(bo, winner)
    accept_as(bo, approved(cy, [forgetting], [bo]))
    expect details(ann, loser).superseded_by == winner
    expect details(ann, winner).superseded_by is none
  })
}
