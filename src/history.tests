import test_tabs { css }
import server/scenarios
import ../share/examples { beak, claws, crest, east, together }
import ./helpers/accounts { researcher }
import ./helpers/proposals { accept_as, addition, approved, carry, removal }
import ./helpers/readings { study_seen_by }
import ./helpers/sample_changes { foot, the_pair }
import ./helpers/teams { Team, sample_team, small_team }
import ./main { play }
import ./people
import ./reviewing

test "the history has who changed what, and the scores after it" with scenarios {
  play(() => {
    Team { lead, ann, bo, .. } = small_team()
    carry(lead.send(addition(east)), [ann, bo])
    added = study_seen_by(lead).candidates[2]
    accept_as(bo, approved(ann, [beak()], [lead]))
    carry(lead.send(removal(lead, 2)), [ann, bo])

    steps = ann.send(Server.history.list())
    expect steps.map(it => it.event) == [
      :opened,
      :changed_trees(1, :add(added)),
      :changed_marks(2, together([beak()])),
      :changed_trees(3, :remove(added)),
    ]
    expect added.written() == east
    expect steps.map(it => it.person) == ["Team lead", "ann", "bo", "ann"]
    expect steps.map(step => step.standings.map(it => "{it.score}").join(" "))
      == ["3 4", "3 4 4", "4 5 5", "4 5"]
  })
}

test "the history's screen shows the newest first, and where the lead changed"
    with scenarios, test_tabs {
  play(() => {
    Team { lead, ann, bo, .. } = small_team()
    for change in [crest(), claws(), beak()] { accept_as(bo, approved(ann, [change], [lead, bo])) }
    tab = ann.open_tab("/history")
    expect tab.texts(css(".deed")) == [
      "bo accepted correction 3",
      "bo accepted correction 2",
      "bo accepted correction 1",
      "Team lead opened the table for review",
    ]
    expect tab.texts(css(".scores .badge")) == [
      "North: 6", "South: 5", "North: 5", "South: 4", "The lead changed", "North: 4", "South: 4",
      "The lead changed", "North: 3", "South: 4",
    ]
    expect tab.texts(css("nav [aria-current]")) == ["History"]
  })
}

test "a correction of two marks has one entry, which names them and all who stand behind it"
    with scenarios, test_tabs {
  play(() => {
    Team { ann, bo, .. } = sample_team()
    accept_as(bo, approved(ann, the_pair(), [bo]))
    tab = ann.open_tab("/history")
    expect tab.texts(css(".deed"))
      == ["bo accepted correction 1", "Team lead opened the table for review"]
    expect tab.is_visible("Anchiornis: 2 marks")
      and tab.texts(css(".corrected li")) == [
        "Long feathers on the foot: present → absent",
        "Sickle claw on second toe: unknown → present",
      ]
    expect tab.texts(css(".grounds")) == ["Specimen LPM B00169, proposed by ann, approved by bo"]
    expect not tab.is_visible("The lead changed")
  })
}

test "an entry names only the approvers who counted, whatever happens to them later"
    with scenarios, test_tabs {
  play(() => {
    Team { lead, ann, bo, cy, cy_id } = sample_team()
    (dee, was_disabled) = (researcher("dee"), each(true, false))
    number = approved(ann, [foot()], [bo, dee, cy, lead])
    dee.send(Server.reviewing.give_verdict(number, :object, "Those are scales."))
    lead.send(Server.people.set_disabled(cy_id, was_disabled))
    accept_as(bo, number)
    lead.send(Server.people.set_disabled(cy_id, not was_disabled))

    approvers = if was_disabled { "bo, Team lead" } else { "bo, cy, Team lead" }
    expect ann.open_tab("/history").texts(css(".grounds"))
      == ["Specimen LPM B00169, proposed by ann, approved by {approvers}"]
  })
}
