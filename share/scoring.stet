// Which tree leads, and what a change to marks or a tree would do to that. The page shows these
// answers, and the server works them out again when it decides.
part scoring_proofs

import ./fitch
import ./mark_changes { MarkChanges }
import ./matrix { Matrix }
import ./sankoff
import ./study { Candidate, Study }
import ./tree { Tree }
import ./tree_change { TreeChange }

// The fewest changes that explain every trait on this tree. Lower is better.
pub fn score(tree: Tree, matrix: Matrix) -> Int {
  claim result == sankoff.score(tree, matrix)

  matrix.traits.sum(name => fitch.fewest_changes(tree, matrix.column(name)))
}

pub data Standing { key name: Text, score: Int, is_leading: Bool }

// There's a standing for each candidate, in the study's order, with its exact score. A tree leads
// unless another needs fewer changes, so trees that tie share the lead.
pub spec fn are_standings_of(listed: [Standing], study: Study) -> Bool {
  listed.size == study.candidates.size and every i, standing in listed {
    standing.name == study.candidates[i].name
      and standing.score == sankoff.score(study.candidates[i].tree, study.matrix)
      and standing.is_leading == (every rival in listed { rival.score >= standing.score })
  }
}

pub fn standings(study: Study) -> List<Standing> {
  claim are_standings_of(result, study)

  ranked(study.candidates, study.candidates.map(candidate => score(candidate.tree, study.matrix)))
}

pub fn ranked(candidates: [Candidate], scores: [Int]) -> List<Standing> {
  List.filled_by(scores.size, i => Standing {
    name: candidates[i].name,
    score: scores[i],
    is_leading: scores.min() == scores[i],
  })
}

pub fn leaders(among: [Standing]) -> List<Text> {
  among.filter(standing => standing.is_leading).map(standing => standing.name)
}

// The standings on either side of a change.
pub data Effect { before: List<Standing>, after: List<Standing> }

pub fn marks_effect(study: Study, changes: MarkChanges) -> Effect {
  claim are_standings_of(result.before, study)
  claim are_standings_of(result.after, changes.made_in(study))

  Effect { before: standings(study), after: standings(changes.made_in(study)) }
}

pub fn tree_effect(study: Study, change: TreeChange) -> Effect {
  claim are_standings_of(result.before, study)
  claim are_standings_of(result.after, change.made_in(study))

  Effect { before: standings(study), after: standings(change.made_in(study)) }
}

// Making or breaking a tie for the lead counts too.
pub fn Effect.changes_lead(self) -> Bool {
  claim if @before.size == @after.size {
    result == (any i in 0..@before.size { @before[i].is_leading != @after[i].is_leading })
  }

  // A tree keeps its position when it's renamed, and its name when another is added or removed.
  if @before.size != @after.size { return leaders(@before) != leaders(@after) }
  for i, standing in @before {
    if standing.is_leading != @after[i].is_leading { return true }
  }

  false
}

pub fn Effect.reviewers_needed(self) -> Int {
  if @changes_lead() { 2 } else { 1 }
}
