// A change to the candidate trees, which has to be proposed and accepted once review is open.
import ./names
import ./new_names
import ./study { Candidate, Study, max_trees }
import ./visible

// A tree keeps its id when it's rewritten, which includes being renamed.
pub type TreeChange = add(Candidate) | rewrite(was: Candidate, now: Candidate) | remove(Candidate)

// A tree that changes no score today can still decide the lead after the next correction.
pub const reviewers_needed = 2

pub fn TreeChange.before(self) -> Candidate? {
  match self {
    :add(_) => none
    :rewrite(was, _) | :remove(was) => was
  }
}

pub fn TreeChange.after(self) -> Candidate? {
  match self {
    :add(now) | :rewrite(_, now) => now
    :remove(_) => none
  }
}

// The tree that it's about.
pub fn TreeChange.target(self) -> Candidate {
  match self {
    :add(tree) | :rewrite(tree, _) | :remove(tree) => tree
  }
}

// A removal stays open when a species joins its tree, so this gives it with the tree as it is now.
pub fn TreeChange.as_of(self, study: Study) -> TreeChange {
  :remove(was) = self else return self
  :remove(study.candidates.first_where(it => it.id == was.id) else was)
}

pub fn TreeChange.applied_to(self, candidates: [Candidate]) -> List<Candidate> {
  var changed: List<Candidate> = candidates
  at = candidates.find_where(it => it.id == @target().id)
  match self {
    :add(now) => changed.push(now)
    :rewrite(_, now) => if at is some(i) { changed[i] = now }
    :remove(_) => if at is some(i) { _ = changed.remove(i) }
  }

  changed
}

pub fn TreeChange.made_in(self, study: Study) -> Study {
  Study { ..study, candidates: @applied_to(study.candidates) }
}

// Says why this change can't be made to an open study as it stands, if it can't.
pub fn TreeChange.obstacle(self, study: Study) -> Text? {
  current: read Candidate? = study.candidates.first_where(it => it.id == @target().id)
  match self {
    :add(_) if study.candidates.size >= max_trees =>
      return "A study can compare up to {max_trees} trees, so one has to be removed first."
    :rewrite(was, _) if current != was => return "That tree has changed since this was proposed."
    :remove(_) if current is none => return "That tree has been removed."

    // A tree with no rival always leads, so no correction would ever need a second reviewer.
    :remove(_) if study.candidates.size <= 2 =>
      return "At least two trees must be left to compare, so another has to be added first."
    else => {}
  }

  now = try @after()
  new_names.refusal_for_tree(:tree_proposal, now.name, now.id, study)
}

pub proof fn allows_just_the_fair_changes(change: TreeChange, study: Study) {
  spec is_current = match change {
    :add(_) => true
    :rewrite(was, _) => study.candidates.first_where(it => it.id == was.id) == was
    :remove(was) => study.candidates.any(it => it.id == was.id)
  }

  spec has_own_name = if change.after() is some(now) {
    every rival in study.candidates {
      rival.id == now.id or names.key(rival.name) != names.key(now.name)
    }
  }

  spec reads_in_order = if change.after() is some(now) {
    not visible.is_reordered(now.name)
      or any was in study.candidates { was.id == now.id and was.name == now.name }
  }

  claim if 2 <= study.candidates.size <= 10
      and change.applied_to(study.candidates) returns left
      and change.obstacle(study) returns obstacle {
    (obstacle is none) == (is_current and has_own_name and reads_in_order and 2 <= left.size <= 10)
  }
}

pub fn TreeChange.describe(self) -> Text {
  match self {
    :add(_) => "Add this tree"
    :rewrite(was, now) if was.name == now.name => "Rewrite this tree"
    :rewrite(was, now) if was.tree == now.tree => "Rename this tree to “{now.name}”"
    :rewrite(_, now) => "Rewrite this tree, and rename it to “{now.name}”"
    :remove(_) => "Remove this tree"
  }
}
