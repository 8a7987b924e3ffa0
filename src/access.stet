// Who may see and do what. State's tables are private to this module, and a query needs a User to
// read a row. A visitor doesn't have one, so a query that's open to visitors can't leak them.
part of state

// ## People

pub fn is_lead(rank: Int) -> Bool { rank >= Role.lead.rank() }

pub fn State.name_of(self, _reader: User, person_id: Str) -> UserName {
  @names.get(person_id) else panic("every account is given a name")
}

pub fn State.inviter_name_of(self, reader: Staff, person_id: Str) -> UserName? {
  @name_of(User.of_staff(reader), try @inviters.get(person_id))
}

// The ids of those whom this person was the last to invite, whether or not they've joined.
pub fn State.invitees_of(self, _reader: Staff, inviter_id: Str) -> List<Text> {
  @inviters.all().keys().filter(id => @inviters.get(id) == inviter_id)
}

// ## The study

pub fn State.study_for(self, _reader: User) -> read Study {
  from self

  @study
}

pub fn State.history_for(self, _reader: User) -> List<(Int, HistoryEntry)> {
  @history.all().map(row => (row.key(), row.value()))
}

// Each of these returns the study for a mutation to work on, or tells the caller why they can't.
pub fn State.open_study(self, _tx: saved_state.Tx) -> Study {
  if not @study.is_open {
    fail calls.forbidden("The table is still a draft, so it can't be corrected yet.")
  }

  @study
}

// It may be either a draft or open.
pub fn State.any_study_for_lead(self, tx: saved_state.Tx) -> Study {
  if not is_lead(tx.role) { fail calls.forbidden("Only the team's lead can do that.") }
  @study
}

pub fn State.open_study_for_lead(self, tx: saved_state.Tx) -> Study {
  study = @any_study_for_lead(tx)
  if not study.is_open {
    fail calls.forbidden("The table is still a draft, so change its trees directly.")
  }

  study
}

pub fn State.draft_for_lead(self, tx: saved_state.Tx, to_change: DraftPart) -> Study {
  study = @any_study_for_lead(tx)
  if study.is_open { fail calls.forbidden(to_change.refusal_once_open) }
  study
}

pub table DraftPart | refusal_once_open: Str {
  matrix            | "The table is open for review, so what's in it changes only by a correction."
  trees             | "The table is open for review, so its trees change only by a proposal."
}

// ## Proposals

pub fn State.corrections_for(self, _reader: User) -> List<(Int, Correction)> {
  @corrections.all().map(row => (row.key(), row.value()))
}

pub fn State.correction_for(self, _reader: User, number: Int) -> Correction {
  @corrections.get(number) else fail no_such_correction()
}

pub fn State.remarks_for(self, _reader: User, number: Int) -> List<Remark> {
  @remarks.all().under(number).values()
}

pub fn State.open_corrections_for(self, _reader: User) -> List<(Int, Correction)> {
  @corrections.all_by(it => it.open).to_list()
}

pub fn State.count_to_review(self, user: User) -> Int {
  @corrections.all_by(it => it.open).values().count(saved => awaits_review_by(user, saved))
}

// Returns the correction if the caller may do `action` to it. Otherwise they're told why not.
pub fn State.correction_to(self, tx: saved_state.Tx, number: Int, action: Action) -> Correction {
  if tx.user_id == "" { fail calls.forbidden("Sign in first.") }
  saved = @corrections.get(number) else fail no_such_correction()
  if refusal(saved, tx.user_id, tx.role, action) is some(reason) { fail calls.forbidden(reason) }
  saved
}

pub fn State.check_may_post(self, tx: saved_state.Tx) {
  if @recent_posts(tx) >= daily_posts {
    fail calls.forbidden(
      "You've proposed, reviewed or commented {daily_posts.with_commas()} times in 24 hours, which is the limit. Try again later."
    )
  }
}

fn no_such_correction() -> calls.CallError {
  calls.not_found("There's no correction with that number.")
}

// The page is told this, so that it offers only what the server would allow.
pub fn may(user: User, action: Action, saved: Correction) -> Bool {
  refusal(saved, user.id, user.role, action) is none
}

pub fn State.may_propose_again(self, user: User, number: Int, saved: Correction) -> Bool {
  saved.proposal.author_id == user.id
    and saved.proposal.subject is :marks(_, _)
    and @status_of(user, number, saved) is :superseded | :declined | :withdrawn | :undone
}

pub fn awaits_review_by(user: User, saved: Correction) -> Bool {
  may(user, :review, saved) and not saved.verdicts.has(user.id)
}

fn refusal(saved: Correction, user_id: Str, rank: Int, action: Action) -> Text? {
  noun = saved.proposal.subject.kind().noun
  if saved.status != :open { return "This {noun} has already been {saved.status.name}." }
  refusal_while_open(action, saved.proposal.author_id == user_id, is_lead(rank), noun)
}

table refusal_while_open(action: Action, is_author: Bool, by_lead: Bool, noun: Str) -> Text? {
  :review   | true  | _     | _ => "You can't review your own {noun}."
  :accept   | true  | _     | _ => "You can't accept your own {noun}."
  :withdraw | false | _     | _ => "Only its author can withdraw a {noun}."
  :decline  | _     | false | _ => "Only the team's lead can decline a {noun}."
  :decline  | true  | _     | _ => "This is your own {noun}, so withdraw it instead."
  _         | _     | _     | _ => none
}

// ## Undoing

pub fn State.acceptance_by(self, user: User, number: Int) -> Acceptance? {
  @standing_acceptance(user.id, number)
}

// Returns the acceptance if it's the caller's to undo. Otherwise they're told why not.
pub fn State.acceptance_to_undo(self, tx: saved_state.Tx, number: Int) -> Acceptance {
  if tx.user_id == "" { fail calls.forbidden("Sign in first.") }
  saved = @corrections.get(number) else fail no_such_correction()
  @standing_acceptance(tx.user_id, number) else fail calls.forbidden(
    refusal_to_undo(saved.proposal.subject, saved.status, @is_undone(number))
  )
}

table refusal_to_undo(subject: Subject, status: Status, is_undone: Bool) -> Text {
  :trees(_) | _         | _    => "A change to a tree can't be undone."
  _         | _         | true => "This correction has already been undone."
  _         | :accepted | _    => "Only the person who accepted a correction can undo it."
  _         | _         | _    => "Only an accepted correction can be undone."
}

// None unless this person accepted that correction, and hasn't undone it.
fn State.standing_acceptance(self, person_id: Str, number: Int) -> Acceptance? {
  (revision, entry) = try @acceptance_entry(number)
  if entry.person_id != person_id or @is_undone(number) { return none }
  @acceptance_at(revision, entry)
}
