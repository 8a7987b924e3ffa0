import test_tabs { css }
import server/scenarios
import ../share/mark_changes { together }
import ./accepting { accept_as, approved, small_team }
import ./main { play }
import ./overview { study_seen_by }
import ./reviewing { beak, claws, crest }
import ./trees { addition, carry, east, removal }

test "the history has who changed what, and the scores after it" with scenarios {
  play(() => {
    (lead, ann, bo) = small_team()
    carry(lead.send(addition(east)), [ann, bo])
    added = study_seen_by(lead).candidates[2]
    accept_as(bo, approved(ann, beak(), [lead]))
    carry(lead.send(removal(lead, 2)), [ann, bo])

    steps = ann.send(Server.history.list())
    expect steps.map(it => it.event) == [
      :opened,
      :changed_trees(1, :add(added)),
      :changed_marks(2, together([beak()])),
      :changed_trees(3, :remove(added)),
    ]
    expect added.written() == east
    expect steps.map(it => it.person) == ["Team lead", "ann", "bo", "ann"]
    expect steps.map(step => step.standings.map(it => "{it.score}").join(" "))
      == ["3 4", "3 4 4", "4 5 5", "4 5"]
  })
}

test "the history's screen shows the newest first, and where the lead changed"
    with scenarios, test_tabs {
  play(() => {
    (lead, ann, bo) = small_team()
    for change in [crest(), claws(), beak()] { accept_as(bo, approved(ann, change, [lead, bo])) }
    tab = ann.open_tab("/history")
    expect tab.texts(css(".deed")) == [
      "bo accepted correction 3",
      "bo accepted correction 2",
      "bo accepted correction 1",
      "Team lead opened the table for review",
    ]
    expect tab.texts(css(".scores .badge")) == [
      "North: 6", "South: 5", "North: 5", "South: 4", "The lead changed", "North: 4", "South: 4",
      "The lead changed", "North: 3", "South: 4",
    ]
    expect tab.texts(css("nav [aria-current]")) == ["History"]
  })
}
