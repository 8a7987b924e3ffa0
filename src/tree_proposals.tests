// Proposals about the trees, from start to finish. Most start from the sample, whose trees score
// 20, 22 and 21.
import calls { Seen }
import tasks
import test_tabs { BrowserTab, css }
import server/scenarios { kill, start }
import ../share/review { Status }
import ../share/study { Candidate, WrittenTree }
import ./helpers/accounts { invited }
import ./helpers/proposals {
  accept_as, acceptance, addition, approve, approved, carry, needs_two_for_tree, removal, renaming,
  rewriting,
}
import ./helpers/readings { details, scores, statuses, study_seen_by }
import ./helpers/sample_changes { foot, mei_first }
import ./helpers/teams { Team, sample_team }
import ./history
import ./main { play }
import ./outline
import ./people
import ./reviewing
import ./trees

with scenarios, test_tabs

test "only a lead proposes a change to a tree, with a reason, and it has to change something" {
  play(() => {
    Team { lead, ann, .. } = sample_team()
    for call in [addition(mei_first), renaming(ann, 1, "Early bird"), removal(ann, 2)] {
      expect ann.send(call) fails e and e.kind is :forbidden
    }

    third = study_seen_by(lead).candidates[2]
    seen = Seen.of(third.written())
    for call in [
      Server.trees.propose_addition(mei_first, ""),
      Server.trees.propose_rewrite(third.id, seen, mei_first, ""),
      Server.trees.propose_removal(third.id, seen, " "),
    ] {
      expect lead.send(call) fails e and e.field == "reason"
    }

    respelled = WrittenTree { name: "{third.name} ", pairs: third.written().pairs.lower_ascii() }
    expect lead.send(rewriting(lead, 2, respelled)) fails e and e.message.contains("change nothing")
    expect statuses(ann) == []
  })
}

test "it takes two reviewers to remove a rival, and two to put it back" {
  play(() => {
    Team { lead, ann, bo, .. } = sample_team()
    third = study_seen_by(lead).candidates[2].written()
    (correcting, removing) = (approved(lead, [foot()], [ann]), lead.send(removal(lead, 2)))
    approve(ann, removing)
    expect accept_as(ann, correcting) fails e and e.message.contains("two reviewers")
    expect accept_as(ann, removing) fails e and e.message == needs_two_for_tree
    expect scores(ann) == [20, 22, 21]
    expect ann.send(Server.history.list()).map(it => it.event) == [:opened]

    approve(bo, removing)
    expect accept_as(lead, removing) fails e and e.message == "You can't accept your own proposal."
    accept_as(ann, removing)
    expect scores(ann) == [20, 22]
    accept_as(ann, correcting)
    expect scores(ann) == [20, 21]

    restoring = lead.send(addition(third))
    after = copy (details(ann, restoring).effect else never).after
    expect after.map(it => (it.score, it.is_leading)) == [(20, true), (21, false), (20, true)]
    expect carry(restoring, [ann]) fails e and e.message == needs_two_for_tree
    carry(restoring, [bo])
    expect scores(ann) == [20, 21, 20]
  })
}

test "a removal that would leave one tree stays open until there's another" {
  play(() => {
    Team { lead, ann, bo, .. } = sample_team()
    (first, second) = (lead.send(removal(lead, 1)), lead.send(removal(lead, 2)))
    for reviewer in [ann, bo] { approve(reviewer, second) }
    carry(first, [ann, bo])
    expect scores(ann) == [20, 21]
    expect accept_as(ann, second) fails e and e.message.contains("two trees must be left")
    expect statuses(ann) == [:accepted, :open]

    carry(lead.send(addition(mei_first)), [ann, bo])
    accept_as(ann, second)
    expect scores(ann) == [20, 21] and study_seen_by(ann).candidates[1].written() == mei_first
  })
}

test "a new species supersedes the proposals whose new tree lacks it, and no others" {
  play(() => {
    Team { lead, ann, bo, .. } = sample_team()
    for call in [addition(mei_first), renaming(lead, 1, "Early bird"), removal(lead, 1)] {
      _ = lead.send(call)
    }

    _ = approved(ann, [foot()], [])
    lead.send(Server.outline.add_trait("Wing membrane"))
    expect statuses(ann) == [:open, :open, :open, :open]
    lead.send(Server.outline.add_species("Yi", "Epidexipteryx"))
    expect statuses(ann) == [:superseded, :superseded, :open, :open]
    expect details(ann, 1).remarks[0].note
      == "Its tree lacks Yi, which has been added to the table."
    expect scores(ann) == [20, 22, 21]

    // The tree that's shown, and then removed, has Yi.
    second = study_seen_by(ann).candidates[1]
    expect details(ann, 3).tree_change == some(:remove(second))
    carry(3, [ann, bo])
    expect details(ann, 3).tree_change == some(:remove(second)) and scores(ann) == [20, 21]
  })
}

test "a tree's name has to be its own, both on proposing and on accepting" {
  play(() => {
    Team { lead, ann, bo, .. } = sample_team()
    (taken, refusal) = ("anchiornis_as a Troodontid", "Another tree already has that name.")
    for call in [renaming(lead, 1, taken), addition(WrittenTree { ..mei_first, name: taken })] {
      expect lead.send(call) fails e and e.message == refusal and e.field == "name"
    }

    adding = lead.send(addition(WrittenTree { ..mei_first, name: "New" }))
    renamed = lead.send(renaming(lead, 1, "new"))
    adding_again = lead.send(addition(WrittenTree { ..mei_first, name: "'NEW'" }))
    carry(adding, [ann, bo])
    expect scores(ann) == [20, 22, 21, 21]
    for late in [renamed, adding_again] {
      expect carry(late, [ann, bo]) fails e and e.message == refusal
    }

    expect statuses(ann) == [:accepted, :open, :open]
  })
}

test "accepting a proposal supersedes the others about that tree, and no more" {
  play(() => {
    Team { lead, ann, bo, .. } = sample_team()
    about_second = [
      renaming(lead, 1, "Early bird"),
      rewriting(lead, 1, mei_first),
      removal(lead, 1),
    ]
    for call in about_second { _ = lead.send(call) }
    _ = (lead.send(removal(lead, 2)), lead.send(addition(mei_first)), approved(ann, [foot()], []))

    winner = each(1..4)
    carry(winner, [ann, bo])
    kill()
    start([])
    expect statuses(ann)[..3]
      == List.filled_by(3, i => if i + 1 == winner { Status.accepted } else { :superseded })
    expect statuses(ann)[3..] == [:open, :open, :open]

    // A screen that still shows the old tree can't propose anything more about it.
    for call in about_second {
      expect lead.send(call) fails e and (e.code == "changed_elsewhere" or e.kind is :not_found)
    }
  })
}

test "swapping a tree's branches rewrites it, a capital renames it, and a space does nothing" {
  play(() => {
    Team { lead, ann, bo, .. } = sample_team()
    first = study_seen_by(lead).candidates[0]
    expect lead.send(renaming(lead, 0, "Anchiornis  as a troodontid")) fails e
      and e.message.starts_with("That would change nothing.")

    :pair(upper, lower) = first.tree else never
    swapped = Candidate { ..first, tree: :pair(lower, upper) }
    expect lead.send(rewriting(lead, 0, swapped.written())) == 1
    expect lead.send(renaming(lead, 0, "Anchiornis as a Troodontid")) == 2
    expect ann.open_tab("/corrections").texts(css(".tree-change"))
      == ["Rename this tree to “Anchiornis as a Troodontid”", "Rewrite this tree"]

    expect carry(1, [ann]) fails e and e.message == needs_two_for_tree
    carry(1, [bo])
    expect scores(ann) == [20, 22, 21] and statuses(ann) == [:accepted, :superseded]
  })
}

test "a disabled account's approval doesn't count for a tree either" {
  play(() => {
    Team { lead, bo, cy, cy_id, .. } = sample_team()
    number = lead.send(renaming(lead, 1, "Early bird"))
    approve(cy, number)
    lead.send(Server.people.set_disabled(cy_id, true))
    expect carry(number, [bo]) fails e and e.message == needs_two_for_tree
    lead.send(Server.people.set_disabled(cy_id, false))
    accept_as(bo, number)
  })
}

test "of two acceptances that can't both stand, just one wins a race" {
  play(() => {
    Team { lead, ann, bo, .. } = sample_team()
    rivals = match each(0..3) {
      0 => [removal(lead, 1), removal(lead, 2)]
      1 => [addition(mei_first), renaming(lead, 1, "mei first")]
      else => [removal(lead, 1), renaming(lead, 1, "Early bird")]
    }

    for call in rivals {
      number = lead.send(call)
      for reviewer in [ann, bo] { approve(reviewer, number) }
    }

    racing = [(ann, acceptance(ann, 1)), (bo, acceptance(bo, 2))]
    simulate(only: [], () => {
      replies = tasks.map_index(2, i => racing[i].0.post_call(racing[i].1))
      expect replies.count(reply => reply.status() == 200) == 1
      expect replies.count(reply => 400 <= reply.status() < 500) == 1
    })

    expect ann.send(Server.history.list()).size == 2
  })
}

// ## Through the page

// Each tree's place and score on one side of a proposal's page, and then the tree that's drawn.
fn side(tab: BrowserTab, position: Int) -> (List<Text>, Text?) {
  card = ".tree-sides > :nth-child({position})"
  drawing = css("{card} svg[role=img]")
  pairs = if tab.count(drawing) > 0 { tab.attribute(drawing, "aria-label") } else { none }
  (tab.texts(css("{card} .list .badge, {card} .shift")), pairs)
}

test "a proposal's page draws the tree before and after, with the scores and the leaders" {
  set_time_limit(2m)
  play(() => {
    Team { lead, ann, bo, .. } = sample_team()
    third = study_seen_by(lead).candidates[2].written()
    tab = ann.open_tab("/corrections/{lead.send(removal(lead, 2))}")
    first_two: List<Text> = ["Leads", "20 changes", "2 behind", "22 changes"]
    expect tab.texts(css(".tree-sides h2")) == ["Now", "If it's accepted"]
    expect side(tab, 1) == (first_two + ["1 behind", "21 changes"], some(third.pairs))
    expect side(tab, 2) == (first_two, none)
    expect tab.is_visible("Nobody argues for it.") and not tab.has_text(css("main"), "Specimen")

    tab.click("Approve")
    expect tab.is_visible("1 of 2 approvals") and not tab.is_visible("Accept this change")
    approve(bo, 1)
    tab.reload()
    tab.click("Accept this change")
    carry(approved(lead, [foot()], []), [ann])

    // The correction doesn't alter what the removal is shown to have done.
    tab.reload()
    expect tab.is_visible("Accepted") and side(tab, 2) == (first_two, none)

    tab.visit("/corrections/{lead.send(addition(third))}")
    expect side(tab, 1) == (["Leads", "20 changes", "1 behind", "21 changes"], none)
    tied = "Tied for the lead"
    expect side(tab, 2)
      == ([tied, "20 changes", "1 behind", "21 changes", tied, "20 changes"], some(third.pairs))
  })
}

test "the list counts a tree's proposal as awaiting review, and the history links to it" {
  set_time_limit(2m)
  play(() => {
    Team { lead, ann, bo, .. } = sample_team()
    second = study_seen_by(lead).candidates[1].written()
    _ = (lead.send(removal(lead, 0)), lead.send(rewriting(lead, 1, mei_first)))
    for reviewer in [ann, bo] { approve(reviewer, 2) }
    tab = ann.open_tab("/corrections")
    expect tab.texts(css("nav .badge")) == ["1"]
    expect tab.texts(css("[role=tab]")) == ["Open (2)", "For you to review (1)", "Closed (0)"]
    expect tab.texts(css(".row-link")) == [second.name, "Anchiornis as a troodontid"]
    expect tab.texts(css(".tree-change"))
      == ["Rewrite this tree, and rename it to “Mei first”", "Remove this tree"]
    expect tab.texts(css("td .badge"))
      == ["Ready to accept", "0 of 2 approvals", "Changes the lead"]

    accept_as(bo, 2)
    tab.visit("/history")
    expect tab.texts(css(".deed"))[0] == "bo accepted proposal 2"
    expect tab.texts(css(".pairs")) == [second.pairs, mei_first.pairs]
    tab.click(css(".history a"))
    expect tab.address() == "/corrections/2"
    expect side(tab, 1).1 == second.pairs and side(tab, 2).1 == mei_first.pairs
  })
}

test "a proposal that can't be accepted says why, and can still be closed" {
  set_time_limit(2m)
  play(() => {
    Team { lead, ann, bo, .. } = sample_team()
    late = lead.send(addition(mei_first))
    for reviewer in [ann, bo] { approve(reviewer, late) }
    carry(lead.send(renaming(lead, 1, mei_first.name)), [ann, bo])
    tab = ann.open_tab("/corrections/{late}")
    expect tab.is_visible("It can't be accepted yet. Another tree already has that name.")
    expect tab.is_visible("2 of 2 approvals") and not tab.is_visible("Accept this change")
    expect ann.open_tab("/corrections").texts(css("td .badge"))
      == ["2 of 2 approvals", "Can't be accepted yet"]

    if each(true, false) {
      author = lead.open_tab("/corrections/{late}")
      author.click("Withdraw")
      author.click("Withdraw it")
    } else {
      expect ann.send(Server.reviewing.decline(late, "No.")) fails e and e.kind is :forbidden
      invited("di", :lead).0.send(Server.reviewing.decline(late, "We have that one."))
    }

    tab.reload()
    expect tab.texts(css(".tree-sides h2")) == ["When it was proposed", "As proposed"]
    expect side(tab, 2) == ([], some(mei_first.pairs))
  })
}
