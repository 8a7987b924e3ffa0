// These tests break each rule in `State.rules` on purpose. The mutations never do, so nothing else
// would notice if a rule were weakened or removed.
import ../share/examples { beak, cell, claws, crest, dilongs_beak, east, small_study, together }
import ../share/matrix { Mark }
import ../share/newick
import ../share/review { Change }

fn draft_state() -> State { State { study: small_study() } }
fn open_state() -> State { State { study: Study { ..small_study(), is_open: true } } }

// Returns the name of the first rule that this edit breaks, if any.
fn broken_by(before: State, user_id: Str, make_edit: fn(edit State)) -> Text? {
  broken_among(no_accounts(), before, user_id, make_edit)
}

fn no_accounts() -> Members { saved_state.fake_tx("", Moment.epoch()).members }

// Returns accounts of which one is disabled, and that one's id.
fn one_disabled() -> (Members, Text) {
  var tx = saved_state.fake_tx("lead", Moment.epoch())
  member = members.add_account(edit tx, "cy@example.com", members.no_password(), database)
  members.disable(edit tx, member.id, members.allowed_by_app(), database)
  (tx.members, member.id)
}

fn broken_among(
  accounts: Members,
  before: State,
  user_id: Str,
  make_edit: fn(edit State),
) -> Text? {
  role: Role = if user_id == "lead" { :lead } else { :researcher }
  var after = copy before, tx = saved_state.fake_tx(user_id, Moment.epoch(), role.rank())
  tx.members = copy accounts
  make_edit(edit after)
  saved_state.run_rules(before, after, edit tx)
  tx.broken_rule.map(rule => "{rule.text()}")
}

test "only a lead enters the table and the trees" {
  var changed = small_study()
  match each(0..4) {
    0 => changed.matrix.set(cell("Mei", "Beak"), :present)
    1 => changed.matrix.traits.push("Tail")
    2 => changed.candidates.truncate(1)
    else => changed.is_open = true
  }

  expect broken_by(draft_state(), "lead", db => record(edit db, changed, :opened)) is none
  expect broken_by(draft_state(), "ann", db => record(edit db, changed, :opened))
    == "only a lead enters the table and the trees"
}

test "an open table stays open and whole" {
  rule = "an open table stays open and whole"
  expect broken_by(open_state(), "lead", db => { db.study.is_open = false }) == rule
  expect broken_by(open_state(), "lead", db => db.study.matrix.traits.truncate(3)) == rule
}

test "every tree names each species once" {
  var changed = small_study()
  changed.candidates[0].tree = :pair(:tip("Mei"), copy changed.candidates[0].tree)
  expect broken_by(draft_state(), "lead", db => db.put_draft(changed))
    == "every tree names each species once"
}

test "an open study has at least two trees" {
  var study = open_state().study
  removal = TreeChange.remove(study.candidates.remove(1))
  expect broken_by(with_leads(open_state().study, removal, ["bo", "cy"]), "bo", force_acceptance)
    == "an open study has at least two trees"

  study.is_open = false
  expect broken_by(draft_state(), "lead", db => db.put_draft(study)) is none
  expect broken_by(
    State { study },
    "lead",
    db => record(edit db, Study { ..study, is_open: true }, :opened),
  ) == "an open study has at least two trees"
}

test "the table lists each name once" {
  twice = each(small_study().with_trait("Wings"), small_study().with_species("Mei", "Yi"))
  expect broken_by(draft_state(), "lead", db => db.put_draft(twice))
    == "the table lists each name once"
}

test "every mark is in the table" {
  stray = small_study().with_mark(each(cell("Rex", "Wings"), cell("Mei", "Tail")), :present)
  expect broken_by(draft_state(), "lead", db => db.put_draft(stray)) == "every mark is in the table"
}

// It takes a stray mark to break this, which the rule above wouldn't have let anyone save.
test "adding a species or a trait changes no score" {
  was = open_state().study
    .with_mark(cell("Rex", "Beak"), :present)
    .with_mark(cell("Mei", "Tail"), :present)
    .with_mark(cell("Yi", "Tail"), :absent)
  additions: List<(Study, Event)> = [
    (was.with_species("Rex", "Yi"), :added_species("Rex", "Yi")),
    (was.with_trait("Tail"), :added_trait("Tail")),
  ]

  for (now, event) in additions {
    expect broken_by(State { study: was }, "lead", db => record(edit db, now, event))
      == "adding a species or a trait changes no score"
  }
}

// ## Corrections

fn anns(changes: [Change], approvers: [Text]) -> Correction {
  proposal = Proposal {
    author_id: "ann",
    at: Moment.epoch(),
    subject: :marks(together(changes), "V1"),
    reasoning: "",
  }

  Correction { proposal, verdicts: Map.of(approvers, id => (id, :approve)) }
}

// Ann has proposed `changes` as correction 1.
fn with_proposal(changes: [Change], approvers: [Text]) -> State {
  var db = open_state()
  db.put_correction(1, anns(changes, approvers))
  db
}

fn force_acceptance(edit db: State) { accept_by(edit db, "bo") }

// Accepts correction 1 with none of the mutation's checks.
fn accept_by(edit db: State, user_id: Str) {
  pending = db.corrections.get(1) else never
  subject = pending.proposal.subject
  event: Event = match subject {
    :marks(changes, _) => :changed_marks(1, changes)
    :trees(change) => :changed_trees(1, change.as_of(db.study))
  }

  final_effect = pending.effect_on(db.study)
  db.put_study(saved_state.fake_tx(user_id, Moment.epoch()), subject.made_in(db.study), event)
  db.put_correction(1, Correction { ..pending, status: :accepted, final_effect })
}

test "a correction needs a reviewer, or two to change the lead or a tree" {
  rule = "a correction needs a reviewer, or two to change the lead or a tree"
  expect broken_by(with_proposal([beak()], ["bo"]), "bo", force_acceptance) is none
  expect broken_by(with_proposal([crest()], ["bo", "cy"]), "bo", force_acceptance) is none
  expect broken_by(with_proposal([beak()], []), "lead", force_acceptance) == rule
  expect broken_by(with_proposal([crest()], ["bo"]), "lead", force_acceptance) == rule
  expect broken_by(with_proposal([crest()], ["bo", "ann"]), "bo", force_acceptance) == rule
}

test "a disabled account isn't a reviewer" {
  (accounts, cy) = one_disabled()
  for before in [with_proposal([beak()], [cy]), with_proposal([crest()], ["bo", cy])] {
    expect broken_by(before, "bo", force_acceptance) is none
    expect broken_among(accounts, before, "bo", force_acceptance)
      == "a correction needs a reviewer, or two to change the lead or a tree"
  }
}

test "an accepted correction does just what it proposed" {
  broken = broken_by(with_proposal([beak()], ["bo"]), "bo", db => {
    force_acceptance(edit db)
    db.study.matrix.set(crest().cell, :present)
  })

  expect broken == "an accepted correction does just what it proposed"
  expect broken_by(
    with_proposal([Change { ..beak(), from: :absent }], ["bo"]),
    "bo",
    force_acceptance,
  ) == broken
}

test "a correction to unknown can't leave its mark absent, or as it was" {
  change = Change { cell: cell("Mei", "Claws"), from: :present, to: :unknown }
  before = with_proposal([change], ["bo", "cy"])
  expect broken_by(before, "bo", force_acceptance) is none

  left: Mark = each(:absent, :present)
  broken = broken_by(before, "bo", db => {
    force_acceptance(edit db)
    db.study.matrix.set(change.cell, left)
  })

  expect broken == "an accepted correction does just what it proposed"
}

test "an open table's marks change only by a correction or its undo" {
  expect broken_by(open_state(), "lead", db => db.study.matrix.set(beak().cell, :present))
    == "an open table's marks change only by a correction or its undo"
}

fn close(edit db: State, status: Status) {
  _ = db.corrections.update(1, it => { it.status = status })
}

// ## Corrections of many marks

test "a correction is accepted whole, with no other mark, and from what its author saw" {
  rule = "an accepted correction does just what it proposed"
  before = with_proposal([crest(), claws()], ["bo", "cy"])
  expect broken_by(before, "bo", force_acceptance) is none
  for slip in [crest().cell, claws().cell, dilongs_beak().cell, cell("Yi", "Crest")] {
    broken = broken_by(before, "bo", db => {
      force_acceptance(edit db)
      db.study.matrix.set(slip, :unknown)
    })

    expect broken == rule
  }

  stale = with_proposal([crest(), Change { ..claws(), from: :absent }], ["bo", "cy"])
  expect broken_by(stale, "bo", force_acceptance) == rule
}

test "the reviewers that a correction needs follow all its marks together" {
  expect broken_by(with_proposal([dilongs_beak(), crest()], ["bo"]), "bo", force_acceptance)
    == "a correction needs a reviewer, or two to change the lead or a tree"
}

// ## Undoing

// Neither of these changes the lead.
fn dilongs_marks() -> List<Change> { [dilongs_beak(), Change { ..crest(), to: :absent }] }

fn back(changes: [Change]) -> List<Change> {
  changes.map(it => Change { ..it, from: it.to, to: it.from })
}

// Bo accepted `changes` as correction 1, `age` before the time that the rules are run at.
fn with_accepted(changes: [Change], age: Duration = 1h) -> State {
  var db = with_proposal(changes, ["bo", "cy"])
  force_acceptance(edit db)
  _ = db.history.update(1, entry => { entry.at -= age })
  db
}

// Undoes correction 1 with none of the mutation's checks.
fn force_undo(edit db: State, changes: [Change], user_id: Str = "bo", reason: Note = "Wrong tab") {
  made = together(changes)
  tx = saved_state.fake_tx(user_id, Moment.epoch())
  db.put_study(tx, made.made_in(db.study), :undid_marks(1, made, reason))
}

// ## Proposals about the trees

fn three_trees() -> Study {
  var study = open_state().study
  shape = newick.read(east.pairs, study.matrix.species) catch _ { never }
  study.candidates.push(Candidate { id: "3", name: east.name, tree: shape })
  study
}

fn three_tree_state() -> State { State { study: three_trees() } }

// These are changes to `three_trees`. Only the last two are about the same tree.
fn tree_changes() -> List<TreeChange> {
  [north, south, third] = three_trees().candidates[..] else never
  [
    :add(Candidate { ..south, id: "4", name: "West" }),
    :rewrite(south, Candidate { ..south, name: "Southern" }),
    :remove(third),
    :rewrite(north, Candidate { ..north, tree: third.tree }),
    :remove(north),
  ]
}

fn leads(change: TreeChange, approvers: [Text]) -> Correction {
  proposal = Proposal {
    author_id: "lead",
    at: Moment.epoch(),
    subject: :trees(change),
    reasoning: "Why.",
  }

  Correction { proposal, verdicts: Map.of(approvers, id => (id, :approve)) }
}

// The lead has proposed `change` as number 1.
fn with_leads(study: Study, change: TreeChange, approvers: [Text]) -> State {
  var db = State { study }
  db.put_correction(1, leads(change, approvers))
  db
}

test "an open study's trees change only by a proposal or a new species" {
  changed = tree_changes()[each(0..5)].made_in(three_trees())
  for saved in [changed, changed.with_species("Rex", "Yi")] {
    expect broken_by(
      three_tree_state(),
      "lead",
      db => record(edit db, saved, :added_species("Rex", "Yi")),
    ) == "an open study's trees change only by a proposal or a new species"
  }
}

test "any change to the trees needs two reviewers who are enabled, and aren't its author" {
  (change, (accounts, cy)) = (tree_changes()[each(0..5)], one_disabled())
  expect broken_by(with_leads(three_trees(), change, ["bo", cy]), "bo", force_acceptance) is none
  for other in ["bo", "lead", cy] {
    expect broken_among(
      accounts,
      with_leads(three_trees(), change, ["bo", other]),
      "bo",
      force_acceptance,
    ) == "a correction needs a reviewer, or two to change the lead or a tree"
  }
}

// Another rule refuses these first, so this asks the rule's own function.
test "the lead never changes without two approvals" {
  (was, (accounts, cy)) = (three_trees(), one_disabled())
  swapped = Study {
    ..was,
    candidates: was.candidates.map(it => Candidate { ..it, id: "new-{it.id}" }),
  }

  for now in [was.with_mark(crest().cell, :present), tree_changes()[4].made_in(was), swapped] {
    expect keeps_its_lead(was, now, anns([crest()], ["bo", "lead"]), accounts)
    expect not keeps_its_lead(was, now, none, accounts)
    expect not keeps_its_lead(was, now, anns([crest()], ["bo", "ann", cy]), accounts)
  }
}

test "an accepted proposal makes its own change to the trees, and no other" {
  for proposed in tree_changes() {
    own = proposed.made_in(three_trees())
    var results = tree_changes().filter(it => it != proposed).map(it => it.made_in(three_trees()))
    results.extend([
      three_trees(),
      own.with_mark(beak().cell, :present),
      Study { ..own, candidates: own.candidates.reversed() },
    ])
    for saved in results {
      broken = broken_by(with_leads(three_trees(), proposed, ["bo", "cy"]), "bo", db => {
        force_acceptance(edit db)
        db.study = saved
      })

      expect broken == "an accepted correction does just what it proposed"
    }
  }
}

// ## What the history says

const true_entry = "an entry has the change that was made, and its scores"

fn record(edit db: State, changed: Study, event: Event) {
  db.put_study(saved_state.fake_tx("lead", Moment.epoch()), changed, event)
}
