// The rules on who changes the table and the trees, how they can change once review is open, and
// what's always true of them.
part of state

fn check_study(before: Study, after: Study, news: News, edit tx: saved_state.Tx) {
  only_leads_enter_the_study = tx.keeps_rule(
    "only a lead enters the table and the trees",
    not is_leads_work(before, after) or roles.with_rank(tx.role) == :lead,
  )
  proved require only_leads_enter_the_study

  open_study_stays_whole =
    tx.keeps_rule("an open table stays open and whole", stays_open(before, after))
  proved require open_study_stays_whole

  keeps_its_marks = not before.is_open or after.matrix.columns == before.matrix.columns
  marks_change_by_review = tx.keeps_rule(
    "an open table's marks change only by a correction or its undo",
    keeps_its_marks or news.made is some(:marks(_, _)) or news.undone is not none,
  )
  proved require marks_change_by_review

  trees_change_by_review = tx.keeps_rule(
    "an open study's trees change only by a proposal or a new species",
    keeps_its_trees(before, after) or news.made is some(:trees(_)),
  )
  proved require trees_change_by_review

  additions_keep_the_scores =
    not before.is_open or has_same_outline(before, after) or scores_of(after) == scores_of(before)
  tx.guard_rule("adding a species or a trait changes no score", additions_keep_the_scores)

  // These proofs start from a study that has passed `check_well_formed`.
  if not tx.skips_proof {
    proved require if is_well_formed(before) { additions_keep_the_scores }
    proved require if is_well_formed(before) { has_enough_trees(after) }
  }
}

// Whether the change is anything other than to the marks or the trees of an open study.
fn is_leads_work(before: Study, after: Study) -> Bool {
  before.matrix.species != after.matrix.species
    or before.matrix.traits != after.matrix.traits
    or before.is_open != after.is_open
    or (not before.is_open and before.matrix.columns != after.matrix.columns)
    or (not before.is_open and before.candidates != after.candidates)
}

fn stays_open(before: Study, after: Study) -> Bool {
  if not before.is_open { return true }
  after.is_open
    and before.matrix.species.all(name => after.matrix.species.has(name))
    and before.matrix.traits.all(name => after.matrix.traits.has(name))
}

// Whether an open study's trees are as they were, unless one new species has joined them all.
fn keeps_its_trees(before: Study, after: Study) -> Bool {
  if not before.is_open or after.candidates == before.candidates { return true }
  added = after.matrix.species.last() else return false
  after.matrix.species == before.matrix.species + [added]
    and before.matrix.species.any(
      sister => all_gain_sister(before.candidates, after.candidates, sister, added)
    )
}

fn has_same_outline(before: Study, after: Study) -> Bool {
  after.matrix.species == before.matrix.species and after.matrix.traits == before.matrix.traits
}

fn scores_of(study: Study) -> List<Int> { scoring.standings(study).map(it => it.score) }

// ## Invariants

fn check_well_formed(study: Study, edit checks: saved_state.Checks) {
  claim if checks.have_passed() { is_well_formed(study) }

  checks.guard_rule("every tree names each species once", study.trees_fit_table())
  checks.guard_rule("an open study has at least two trees", has_enough_trees(study))
  checks.guard_rule("the table lists each name once", study.matrix.has_no_repeats())
  checks.guard_rule("every mark is in the table", study.matrix.has_no_stray_marks())
}

// A tree with no rival always leads, so no correction would ever need a second reviewer.
fn has_enough_trees(study: Study) -> Bool { not study.is_open or study.candidates.size >= 2 }

spec fn is_well_formed(study: Study) -> Bool {
  has_enough_trees(study) and study.matrix.has_no_repeats() and study.matrix.is_blank_outside()
}

pub proof fn new_study_is_well_formed() { claim is_well_formed(State {}.study) }
