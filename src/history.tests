import calls { Seen }
import server/scenarios
import ./accepting { accept_as, approved, small_team }
import ./main { play }
import ./overview { study_seen_by }
import ./reviewing { beak }
import ./trees { east }

test "the history has who changed what, and the scores after it" with scenarios {
  play(() => {
    (lead, ann, bo) = small_team()
    lead.send(Server.trees.add(east))
    accept_as(bo, approved(ann, beak(), [lead]))
    lead.send(Server.trees.remove(study_seen_by(lead).candidates[2].id, Seen.of(east)))

    steps = ann.send(Server.history.list())
    expect steps.map(it => it.event)
      == [:opened, :added_tree(east), :corrected(1, beak()), :removed_tree(east)]
    expect steps.map(it => it.person) == ["Team lead", "Team lead", "bo", "Team lead"]
    expect steps.map(step => step.standings.map(it => "{it.score}").join(" "))
      == ["3 4", "3 4 4", "4 5 5", "4 5"]
  })
}
