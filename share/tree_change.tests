import ./examples { small_study }
import ./forecast
import ./scoring
import ./sketch { Sketch }

fn names_after(change: TreeChange, study: Study) -> List<Text> {
  change.made_in(study).candidates.map(it => it.name)
}

test "a change touches only its own tree, and leaves the others in their places" {
  study = small_study()
  north = study.candidates[0]
  expect names_after(:add(Candidate { ..north, id: "3", name: "West" }), study)
    == ["North", "South", "West"]
  expect names_after(:rewrite(north, Candidate { ..north, name: "West" }), study)
    == ["West", "South"]
  expect names_after(:remove(north), study.with_species("Rex", "Yi")) == ["South"]
}

test "no tree takes a name that reorders its letters, though an older one may keep its own" {
  var study = small_study()
  north = copy study.candidates[0]
  turned = Candidate { ..north, name: "\u{202e}tseW" }
  for change in [TreeChange.add(Candidate { ..turned, id: "3" }), :rewrite(north, turned)] {
    expect change.obstacle(study) == "Its name has a hidden mark that reorders its letters."
  }

  study.candidates[0] = turned
  redrawn = Candidate { ..turned, tree: study.candidates[1].tree }
  expect TreeChange.rewrite(turned, redrawn).obstacle(study) is none
}

test "the lead changes when a leader comes or goes, and not when it's renamed" {
  study = small_study()
  (north, south) = (study.candidates[0], study.candidates[1])
  changes: List<TreeChange> = [
    :add(Candidate { ..north, id: "3", name: "West" }),
    :remove(north),
    :rewrite(south, Candidate { ..south, tree: north.tree }),
    :add(Candidate { ..south, id: "3", name: "West" }),
    :remove(south),
    :rewrite(north, Candidate { ..north, name: "West" }),
  ]

  expect changes.map(it => scoring.tree_effect(study, it).changes_lead())
    == [true, true, true, false, false, false]
}

test "the quick forecast of a tree's change is the same as scoring every tree again" (
  sketch: Sketch,
) {
  study = sketch.study()
  standings = scoring.standings(study)
  for was in study.candidates {
    for other in study.candidates {
      changes: List<TreeChange> = [
        :add(Candidate { ..other, id: "new" }),
        :rewrite(was, Candidate { ..was, tree: other.tree }),
        :remove(was),
      ]

      for change in changes {
        expect forecast.tree_effect(study, standings, change) == scoring.tree_effect(study, change)
      }
    }
  }
}
