// What the tests in rules/ share. Those break each rule in `State.rules` on purpose. The mutations
// never do, so nothing else would notice if a rule were weakened or removed.
import ../share/examples { crest, dilongs_beak, east, small_study, together }
import ../share/newick
import ../share/review { Change }

// ## Running the rules

// Returns the name of the rule that this edit breaks, if any.
fn broken_by(before: State, user_id: Str, make_edit: fn(edit State)) -> Text? {
  broken_among(no_accounts(), before, user_id, make_edit)
}

// Many slips change the lead too, and that rule is run first. So this then runs the subjects whose
// rules it could hide, and names it only if those hold.
fn broken_among(
  accounts: Members,
  before: State,
  user_id: Str,
  make_edit: fn(edit State),
) -> Text? {
  var after = copy before
  make_edit(edit after)
  first = first_broken(before, after, tx_for(user_id, accounts))
  if first != lead_rule { return first }

  var tx = tx_for(user_id, accounts)
  tx.skip_proof()
  news = news_of(before, after, just_accepted(before, after))
  check_accepting(before, after, edit tx)
  check_study(before.study, after.study, news, edit tx)
  check_history(before, after, edit tx)
  check_undoing(before, after, edit tx)
  tx.broken_rule.map(rule => "{rule.text()}") else first
}

const lead_rule = "the lead never changes without two approvals"
const true_entry = "an entry has the change that was made, and its scores"

fn first_broken(before: State, after: State, take tx: saved_state.Tx) -> Text? {
  saved_state.run_rules(before, after, edit tx)
  tx.broken_rule.map(rule => "{rule.text()}")
}

fn tx_for(user_id: Str, accounts: Members) -> saved_state.Tx {
  role: Role = if user_id == "lead" { :lead } else { :researcher }
  var tx = saved_state.fake_tx(user_id, Moment.epoch(), role.rank())
  tx.members = copy accounts
  tx
}

fn no_accounts() -> Members { saved_state.fake_tx("", Moment.epoch()).members }

// Returns accounts of which one is disabled, and that one's id.
fn one_disabled() -> (Members, Text) {
  var tx = saved_state.fake_tx("lead", Moment.epoch())
  member = members.add_account(edit tx, "cy@example.com", members.no_password(), database)
  members.disable(edit tx, member.id, members.allowed_by_app(), database)
  (tx.members, member.id)
}

// ## States to start from

fn draft_state() -> State { State { study: small_study() } }
fn open_state() -> State { State { study: Study { ..small_study(), is_open: true } } }

fn anns(changes: [Change], approvers: [Text]) -> Correction {
  proposal = Proposal {
    author_id: "ann",
    at: Moment.epoch(),
    subject: :marks(together(changes), "V1"),
    reasoning: "",
  }

  Correction { proposal, verdicts: Map.of(approvers, id => (id, :approve)) }
}

// Ann has proposed `changes` as correction 1.
fn with_proposal(changes: [Change], approvers: [Text]) -> State {
  var db = open_state()
  db.put_correction(1, anns(changes, approvers))
  db
}

// Neither of these changes the lead.
fn dilongs_marks() -> List<Change> { [dilongs_beak(), Change { ..crest(), to: :absent }] }

fn back(changes: [Change]) -> List<Change> {
  changes.map(it => Change { ..it, from: it.to, to: it.from })
}

// Bo accepted `changes` as correction 1, `age` before the time that the rules are run at.
fn with_accepted(changes: [Change], age: Duration = 1h) -> State {
  var db = with_proposal(changes, ["bo", "cy"])
  force_acceptance(edit db)
  _ = db.history.update(1, entry => { entry.at -= age })
  db
}

fn three_trees() -> Study {
  var study = open_state().study
  shape = newick.read(east.pairs, study.matrix.species) catch _ { never }
  study.candidates.push(Candidate { id: "3", name: east.name, tree: shape })
  study
}

fn three_tree_state() -> State { State { study: three_trees() } }

// These are changes to `three_trees`. Only the last two are about the same tree.
fn tree_changes() -> List<TreeChange> {
  [north, south, third] = three_trees().candidates[..] else never
  [
    :add(Candidate { ..south, id: "4", name: "West" }),
    :rewrite(south, Candidate { ..south, name: "Southern" }),
    :remove(third),
    :rewrite(north, Candidate { ..north, tree: third.tree }),
    :remove(north),
  ]
}

fn leads(change: TreeChange, approvers: [Text]) -> Correction {
  proposal = Proposal {
    author_id: "lead",
    at: Moment.epoch(),
    subject: :trees(change),
    reasoning: "Why.",
  }

  Correction { proposal, verdicts: Map.of(approvers, id => (id, :approve)) }
}

// The lead has proposed `change` as number 1.
fn with_leads(study: Study, change: TreeChange, approvers: [Text]) -> State {
  var db = State { study }
  db.put_correction(1, leads(change, approvers))
  db
}

// ## Changes that skip the mutations' checks

fn record(edit db: State, changed: Study, event: Event) {
  db.put_study(saved_state.fake_tx("lead", Moment.epoch()), changed, event)
}

fn force_acceptance(edit db: State) { accept_by(edit db, "bo") }

// Accepts correction 1 with none of the mutation's checks.
fn accept_by(edit db: State, user_id: Str) {
  pending = db.corrections.get(1) else never
  subject = pending.proposal.subject
  event: Event = match subject {
    :marks(changes, _) => :changed_marks(1, changes)
    :trees(change) => :changed_trees(1, change.as_of(db.study))
  }

  final_effect = pending.effect_on(db.study)
  db.put_study(saved_state.fake_tx(user_id, Moment.epoch()), subject.made_in(db.study), event)
  db.put_correction(1, Correction { ..pending, status: :accepted, final_effect })
}

fn close(edit db: State, status: Status) {
  _ = db.corrections.update(1, it => { it.status = status })
}

// Undoes correction 1 with none of the mutation's checks.
fn force_undo(edit db: State, changes: [Change], user_id: Str = "bo", reason: Note = "Wrong tab") {
  made = together(changes)
  tx = saved_state.fake_tx(user_id, Moment.epoch())
  db.put_study(tx, made.made_in(db.study), :undid_marks(1, made, reason))
}
