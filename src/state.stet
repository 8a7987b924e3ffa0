// What the server saves, and the rules that it follows. Rows are held in memory, and each change is
// synced to a log on disk before the reply is sent.
part access
part history_search
part member_names
part rules/accepting
part rules/closing
part rules/discussion
part rules/history
part rules/lead
part rules/names
part rules/news
part rules/people
part rules/proposing
part rules/study
part rules/undoing

import calls
import server/backend { Staff, User }
import server/members { Members }
import server/saved_state
import server/store
import ../share/event { Event }
import ../share/mark_changes { MarkChanges }
import ../share/matrix { Cell }
import ../share/names
import ../share/new_names
import ../share/review { Action, Deed, Note, Status }
import ../share/scoring { Standing }
import ../share/study { Candidate, Study }
import ../share/tree
import ../share/tree_change { TreeChange }
import ../share/visible
import ./correction { Correction, Proposal, Remark, Subject }
import ./roles { Role }
import ./undo_obstacles { Acceptance }

// A form shows the message that follows each `where`.
pub type UserName = Text
  where not it.is_blank() and it.char_count() <= 100, "Enter a name of up to 100 characters."

pub data CorrectionIndexes { open: store.Index<Int>, posted: store.Index<(Text, Moment)> }

pub CorrectionIndexes is store.Indexes<Int, Correction> {
  fn add_keys(edit self, number: Int, saved: Correction) {
    if saved.status is :open { @open.add(number) }
    @posted.add((saved.proposal.author_id, saved.proposal.at))
  }
}

pub data RemarkIndexes { posted: store.Index<(Text, Moment)> }

pub RemarkIndexes is store.Indexes<(Int, Text), Remark> {
  fn add_keys(edit self, _key: (Int, Text), remark: Remark) {
    // A correction closes only once, and is undone once at most, so those remarks can't pile up.
    if remark.deed is not :closed(_) { @posted.add((remark.person_id, remark.at)) }
  }
}

// `standings` are as the event left them.
pub data HistoryEntry { person_id: Text, at: Moment, event: Event, standings: List<Standing> }

// Both are by the correction's number.
pub data HistoryIndexes { accepted: store.Index<Int>, undone: store.Index<Int> }

pub HistoryIndexes is store.Indexes<Int, HistoryEntry> {
  fn add_keys(edit self, _revision: Int, entry: HistoryEntry) {
    match entry.event {
      :changed_marks(number, _) | :corrected(number, _) => @accepted.add(number)
      :undid_marks(number, _, _) => @undone.add(number)
      else => {}
    }
  }
}

pub type State {
  // By user id. Show these to others, and not email addresses.
  names: store.Table<Text, UserName> = store.Table(),

  // By user id, the lead who last invited them. An older release didn't save that.
  inviters: store.Table<Text, Text> = store.Table(),
  study: Study = Study {},
  pub readonly revision: Int = 0,  // This goes up whenever the study changes.
  corrections: store.Table<Int, Correction, store.InMemory, CorrectionIndexes> = store.Table(),

  // By correction, and then in order.
  remarks: store.Table<(Int, Text), Remark, store.InMemory, RemarkIndexes> = store.Table(),

  // By revision.
  history: store.Table<Int, HistoryEntry, store.InMemory, HistoryIndexes> = store.Table(),
}

pub State is store.Tables

pub const database = saved_state.Database<State>.new()

// Users sign in with an email address that they've shown is theirs. Their session is in a cookie.
pub const store_options: saved_state.Options = saved_state.Options {
  members: members.Options {
    token_transport: :cookie,
    names: :confirmed_emails,
    // This lets one lead remove another who has left.
    top_role: Role.lead.rank(),
  },
}

pub State is saved_state.Stored {
  keeps_members = true
  keeps_jobs = true
  staff_role = Role.lead.rank()  // The lowest rank for an export that takes `Staff`.

  // This runs after every change, whichever mutation, job or sign-up made it. If a rule is broken,
  // nothing is saved. Each subject has a file in rules/, with its tests beside it.
  //
  // The rules look only at the saved data before and after. They don't call the functions that
  // carry a change out, such as `made_in` and `effect_on`, since a slip in one would then be in its
  // rule too.
  fn rules(before: State, after: State, edit tx: saved_state.Tx) {
    // A new table won't compile until it's listed here. Give it a rule too.
    State { study, names: _, inviters: _, revision: _, corrections: _, remarks: _, history: _ } =
      after

    // This is the rule that the program exists for.
    accepted = just_accepted(before, after)
    lead_has_its_reviewers = keeps_its_lead(before.study, study, accepted, tx.members)
    tx.guard_rule("the lead never changes without two approvals", lead_has_its_reviewers)

    news = news_of(before, after, accepted)
    check_accepting(before, after, edit tx)
    check_study(before.study, study, news, edit tx)
    check_names(before.study, study, edit tx)
    check_proposing(before, after, edit tx)
    check_closing(before, after, news, edit tx)
    check_discussion(before, after, edit tx)
    check_history(before, after, edit tx)
    check_undoing(before, after, edit tx)
    check_people(before, after, edit tx)

    // The lead's rule is proved from those above, for a study that has passed the invariants.
    if not tx.skips_proof {
      proof review_guards_the_lead(accepted, before.study, study, tx.members)
      proof scores_decide_the_lead(before.study, study)
      proved require if is_well_formed(before.study) { lead_has_its_reviewers }
    }
  }

  // These run after every change too, and on all that's saved when a new release starts.
  fn invariants(_before: State, after: State, edit checks: saved_state.Checks) {
    check_well_formed(after.study, edit checks)
    proved require if checks.have_passed() { is_well_formed(after.study) }
  }
}

// ## Changing what's saved

pub fn State.put_name(edit self, person_id: Str, name: UserName) { @names.put(person_id, name) }

pub fn State.put_inviter(edit self, tx: saved_state.Tx, person_id: Str) {
  @inviters.put(person_id, tx.user_id)
}

pub fn State.forget_invitee(edit self, person_id: Str) {
  @names.remove(person_id)
  @inviters.remove(person_id)
}

pub fn State.put_draft(edit self, take study: Study) {
  @study = study
  @revision += 1
}

// The history starts when review opens, so a draft's events are left out.
pub fn State.put_study(edit self, tx: saved_state.Tx, take study: Study, take event: Event) {
  @put_draft(study)
  if not @study.is_open { return }
  standings = scoring.standings(@study)
  @history.insert(@revision, HistoryEntry { person_id: tx.user_id, at: tx.now, event, standings })
}

pub fn State.add_correction(edit self, take proposed: Correction) -> Int {
  number = @corrections.size() + 1
  @corrections.insert(number, proposed)
  number
}

pub fn State.put_correction(edit self, number: Int, take changed: Correction) {
  @corrections.put(number, changed)
}

pub fn State.add_remark(edit self, edit tx: saved_state.Tx, number: Int, deed: Deed, note: Note) {
  remark = Remark { person_id: tx.user_id, at: tx.now, deed, note }
  @remarks.insert((number, tx.new_id()), remark)
}

// Closes the open proposals that `event` has outdated. `note` tells their readers why.
pub fn State.supersede(edit self, edit tx: saved_state.Tx, event: Event, note: Note) {
  claim identical(self, State { ..old self, corrections: @corrections, remarks: @remarks })
  claim identical(tx.members, (old tx).members)
  claim every key: (Int, Text) {
    adds_only_notices((old self).remarks.row(key), @remarks.row(key), tx.user_id)
  }

  claim every number: Int {
    is_left_by(event, (old self).corrections.row(number), @corrections.row(number), tx.members)
  }

  numbers = @corrections.all_by(it => it.open).keys()
  for done, number in numbers {
    invariant identical(tx.members, (old tx).members)
    invariant every other: Int {
      is_left_by(event, (old self).corrections.row(other), @corrections.row(other), tx.members)
        or (numbers[done..].has(other)
          and identical(@corrections.row(other), (old self).corrections.row(other)))
    }

    rival = @corrections.get(number) else panic("the index has just listed it")
    if rival.status != :open or not rival.proposal.subject.is_outdated_by(event) { continue }
    @corrections.put(number, rival.closed_as(:superseded, tx.members))
    @add_remark(edit tx, number, :closed(:superseded), note)
  }
}

// A row is superseded if it was open and `event` outdates it, and is otherwise left alone.
spec fn is_left_by(event: Event, was: Correction?, now: Correction?, accounts: Members) -> Bool {
  if was is some(earlier)
      and earlier.status == :open
      and earlier.proposal.subject.is_outdated_by(event) {
    now is some(later)
      and later.status == :superseded
      and identical(later.proposal, earlier.proposal)
      and identical(later.verdicts, earlier.verdicts)
      and has_its_count(later, accounts)
  } else {
    identical(now, was)
  }
}

spec fn adds_only_notices(was: Remark?, now: Remark?, user_id: Str) -> Bool {
  identical(now, was)
    or (was is none
      and now is some(added)
      and added.person_id == user_id
      and added.deed == :closed(:superseded))
}
