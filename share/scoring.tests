import ./examples { cell, small_study }
import ./matrix { Cell, Mark }

fn effect_of(study: Study, at: Cell, mark: Mark) -> Effect {
  marks_effect(study, MarkChanges.setting(study.matrix, at, mark))
}

test "the tree that needs the fewest changes leads" {
  expect standings(small_study()) == [
    Standing { name: "North", score: 3, is_leading: true },
    Standing { name: "South", score: 4, is_leading: false },
  ]
}

test "a change that moves every score alike needs one reviewer" {
  outcome = effect_of(small_study(), cell("Zuolong", "Beak"), :present)
  expect outcome.after.map(it => it.score) == [4, 5] and outcome.reviewers_needed() == 1
}

test "making a tie needs two reviewers, and so does breaking one either way" {
  tying = effect_of(small_study(), cell("Dilong", "Crest"), :present)
  expect leaders(tying.after) == ["North", "South"] and tying.reviewers_needed() == 2

  tied = small_study().with_mark(cell("Dilong", "Crest"), :present)
  for_south = effect_of(tied, cell("Dilong", "Claws"), :present)
  expect leaders(for_south.after) == ["South"] and for_south.reviewers_needed() == 2
  for_north = effect_of(tied, cell("Dilong", "Crest"), :unknown)
  expect leaders(for_north.after) == ["North"] and for_north.reviewers_needed() == 2
}

// Every species has wings here, so they cost nothing until one is marked absent.
test "a correction to unknown isn't scored as one to absent" {
  var study = small_study()
  study.matrix.set(cell("Dilong", "Wings"), :present)
  study.matrix.set(cell("Zuolong", "Wings"), :present)
  expect effect_of(study, cell("Yi", "Wings"), :unknown).after.map(it => it.score) == [2, 2]
  expect effect_of(study, cell("Yi", "Wings"), :absent).after.map(it => it.score) == [3, 3]
}

test "with one tree or none, nothing changes the lead" {
  var study = small_study()
  study.candidates.truncate(each(0, 1))
  expect effect_of(study, cell("Dilong", "Crest"), :present).reviewers_needed() == 1
}
