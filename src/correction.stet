// What's saved about a correction and its discussion. A proposal to change the trees is saved,
// numbered and reviewed as a correction too.
import calls
import server/members { Members }
import server/store
import ../share/event { Event }
import ../share/mark_changes { MarkChanges }
import ../share/matrix { Cell }
import ../share/review { Change, Deed, Kind, Note, Specimen, Stakes, Status, Verdict }
import ../share/scoring { Effect }
import ../share/study { Study }
import ../share/tree_change { TreeChange }

pub type Subject = marks(changes: MarkChanges, specimen: Specimen) | trees(TreeChange)

pub fn Subject.kind(self) -> Kind {
  if self is :marks(_, _) { :marks } else { :trees }
}

pub fn Subject.made_in(self, study: Study) -> Study {
  match self {
    :marks(changes, _) => changes.made_in(study)
    :trees(change) => change.made_in(study)
  }
}

// Whether it was argued against a mark, a tree or a set of species that `event` has replaced.
pub fn Subject.is_outdated_by(self, event: Event) -> Bool {
  match (self, event) {
    (:marks(changes, _), :changed_marks(_, made) | :undid_marks(_, made, _)) =>
      changes.shares_a_mark_with(made)
    (:trees(change), :changed_trees(_, made)) => change.target().id == made.target().id
    (:trees(change), :added_species(name, _)) =>
      change.after() is some(now) and not now.tree.species().has(name)
    else => false
  }
}

pub data Proposal { author_id: Text, at: Moment, subject: Subject, reasoning: Note }

pub Proposal is store.Row {
  version = 3

  fn upgrade(take old: ProposalV2) -> Proposal {
    subject: Subject = match old.subject {
      :mark(change, specimen) => :marks(MarkChanges.only(change), specimen)
      :trees(change) => :trees(change)
    }

    Proposal { author_id: old.author_id, at: old.at, subject, reasoning: old.reasoning }
  }
}

// A proposal as it was saved when a correction had one mark.
data ProposalV2 { author_id: Text, at: Moment, subject: SubjectV2, reasoning: Note }
type SubjectV2 = mark(change: Change, specimen: Specimen) | trees(TreeChange)

pub ProposalV2 is store.Row {
  version = 2

  fn upgrade(take old: ProposalV1) -> ProposalV2 {
    ProposalV2 {
      author_id: old.author_id,
      at: old.at,
      subject: :mark(old.change, old.specimen),
      reasoning: old.reasoning,
    }
  }
}

// A proposal as it was saved when only a mark could have one.
data ProposalV1 { author_id: Text, at: Moment, change: Change, specimen: Specimen, reasoning: Note }

pub ProposalV1 is store.Row

pub data Correction {
  proposal: Proposal,
  status: Status = :open,

  // By reviewer, so that nobody counts twice.
  verdicts: Map<Text, Verdict> = Map(),

  // What it did to the scores when it was accepted. Until then, that's worked out afresh each time.
  final_effect: Effect? = none,

  // The reviewers whose approvals didn't count when it closed. Until then, their accounts say.
  final_discounted: List<Text> = [],
}

// A line in a correction's discussion.
pub data Remark { person_id: Text, at: Moment, deed: Deed, note: Note }

// Disabling an account takes its approvals back, except from what has already closed.
pub fn Correction.is_discounted(self, reviewer_id: Str, accounts: Members) -> Bool {
  if @status != :open { return @final_discounted.has(reviewer_id) }
  @verdicts.get(reviewer_id) == :approve and accounts.get(reviewer_id)?.disabled == true
}

pub fn Correction.approvals(self, accounts: Members) -> Int {
  @verdicts.count(
    (id, verdict) => verdict == :approve
      and id != @proposal.author_id
      and not @is_discounted(id, accounts)
  )
}

// Whose approvals counted when it closed.
pub fn Correction.final_approvers(self) -> List<Text> {
  @verdicts.keys().filter(id => @verdicts[id] == :approve and not @final_discounted.has(id))
}

pub fn Correction.closed_as(self, status: Status, accounts: Members) -> Correction {
  final_discounted = @verdicts.keys().filter(id => @is_discounted(id, accounts))
  Correction { ..self, status, final_discounted }
}

// A disabled account's objection still counts, so that a lead can't silence one.
pub fn Correction.objections(self) -> Int { @verdicts.count((_, verdict) => verdict == :object) }

pub fn Correction.effect_on(self, study: Study) -> Effect {
  claim scoring.are_standings_of(result.before, study)
  claim scoring.are_standings_of(result.after, @proposal.subject.made_in(study))

  match @proposal.subject {
    :marks(changes, _) => scoring.marks_effect(study, changes)
    :trees(change) => scoring.tree_effect(study, change)
  }
}

// Returns what accepting this would do, or fails if it can't be accepted as the study stands.
pub fn Correction.judge(self, study: Study, accounts: Members) -> Effect {
  proved require @status == :open
  spec approvers = @verdicts.count(
    (id, verdict) => id != @proposal.author_id
      and verdict == :approve
      and accounts.get(id)?.disabled != true
  )

  // The rules would all hold if every correction were refused, so this says just when one passes.
  claim succeeds == match @proposal.subject {
    :marks(changes, _) => (every name, shift in changes.by_trait {
      study.matrix.mark(Cell { species: changes.species, trait_name: name }) == shift.from
    }) and approvers >= (if @effect_on(study).changes_lead() { 2 } else { 1 })
    :trees(change) => change.obstacle(study) is none and approvers >= 2
  }

  claim if succeeds { result == @effect_on(study) }

  // On one reviewer's word, no tree gains the lead, loses it, or comes to share it.
  claim if succeeds and approvers < 2 {
    result.after.size == study.candidates.size and every i in 0..study.candidates.size {
      result.before[i].is_leading == result.after[i].is_leading
    }
  }

  (effect, approvals) = (@effect_on(study), @approvals(accounts))
  match @proposal.subject {
    :marks(changes, _) => {
      if changes.by_trait.any((name, it) => study.matrix.mark(changes.cell(name)) != it.from) {
        fail calls.invalid("A mark has changed since this was proposed.")
      }

      if approvals >= effect.reviewers_needed() { return effect }
      if not effect.changes_lead() { fail calls.invalid("A reviewer has to approve this first.") }
      fail calls.invalid(
        "As the table stands now, this changes which tree leads, so two reviewers have to approve it."
      )
    }
    :trees(change) => {
      if change.obstacle(study) is some(reason) { fail calls.invalid(reason) }
      if approvals >= tree_change.reviewers_needed { return effect }
      fail calls.invalid("Two reviewers have to approve any change to the trees.")
    }
  }
}

pub fn Correction.stakes(self, effect: Effect) -> Stakes {
  Stakes {
    leaders_before: scoring.leaders(effect.before),
    leaders_after: scoring.leaders(effect.after),
    objections: @objections(),
  }
}
