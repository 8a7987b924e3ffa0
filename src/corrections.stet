// Corrections as the page shows them. Their counts depend on the accounts, which a query that takes
// `db` can't read, so these get both from `database`.
import server/backend { Now, User }
import server/members { Members }
import ../share/forecast
import ../share/mark_changes { MarkChanges }
import ../share/review { Action, Deed, Stakes, Status, Verdict }
import ../share/scoring { Effect, Standing }
import ../share/study { Study }
import ../share/tree_change { TreeChange }
import ./correction { Correction }
import ./state { database, State }

pub type Topic = marks(changes: MarkChanges, specimen: Text) | tree(TreeTopic)

// A list may be long, so it has this in place of the trees themselves.
pub data TreeTopic {
  name: Text,
  description: Text,

  // These are as the study stands today, and only while the proposal is open.
  changes_lead: Bool = false,
  obstacle: Text? = none,
}

pub data Summary {
  key number: Int,
  author: Text,
  proposed_at: Moment,
  topic: Topic,
  status: Status,
  approvals: Int,
  objections: Int,
  awaits_my_review: Bool,
  changed_lead: Bool,  // This is only true once it's accepted.
}

pub data Review { reviewer: Text, verdict: Verdict, is_discounted: Bool }

pub data Remark { person: Text, at: Moment, deed: Deed, note: Text }

// An open correction that shares a mark with another.
pub data Rival { key number: Int, author: Text, specimen: Text }

// `blocked` is for whoever accepted it, if they can't undo it now.
pub type Undoing = not_offered | offered | blocked(why: Text)

pub data Details {
  summary: Summary,
  reasoning: Text,
  reviews: List<Review>,
  remarks: List<Remark>,
  my_verdict: Verdict?,
  allowed: List<Action>,
  may_propose_again: Bool,
  undoing: Undoing = :not_offered,

  // What it would do today if it's open, or what it did if it was accepted.
  effect: Effect?,
  stakes: Stakes? = none,
  tree_change: TreeChange? = none,

  // By trait, how far that mark alone would move each tree's score. It's empty unless it's open.
  moves: Map<Text, List<Int>> = Map(),

  // These three are only for corrections.
  would_supersede: List<Rival> = [],
  superseded_by: Int? = none,
  is_superseded_by_undo: Bool = false,
}

// The newest come first.
export query list(user: User) -> List<Summary> {
  (db, accounts) = (database.state(), database.members())
  study = db.study_for(user)

  // Scoring the study is slow, so that waits for the first proposal that needs it.
  var summaries = List<Summary>(), standings = List<Standing>()
  for _, (number, saved) in reverse db.corrections_for(user) {
    var summary = summary_of(db, accounts, user, number, saved)
    if saved.status is :open and saved.proposal.subject is :trees(change) {
      if standings.is_empty() { standings = scoring.standings(study) }
      summary.topic = open_tree_topic(change, study, forecast.tree_effect(study, standings, change))
    }

    summaries.push(summary)
  }

  summaries
}

export query get(user: User, now: Now, number: Int) -> Details {
  (db, accounts) = (database.state(), database.members())
  (saved, study) = (db.correction_for(user, number), db.study_for(user))
  var details = common_details(db, accounts, user, number, saved)
  match (saved.proposal.subject, saved.status) {
    (:marks(changes, _), :open) => {
      details.effect = saved.effect_on(study)
      details.moves = moves_by_trait(changes, study)
      details.would_supersede = rivals_of(db, user, number, changes)
    }
    (:marks(_, _), :accepted) => details.undoing = undoing_for(db, user, now, number)
    (:marks(changes, _), :superseded) => {
      superseder = db.superseder_of(user, number, changes)
      details.superseded_by = superseder?.marks()?.0
      details.is_superseded_by_undo = superseder is some(:undid_marks(_, _, _))
    }
    (:marks(_, _), _) => {}
    (:trees(change), :open) => {
      effect = saved.effect_on(study)
      details.summary.topic = open_tree_topic(change, study, effect)
      details.effect = effect
      details.tree_change = change.as_of(study)
    }
    (:trees(_), :accepted) => details.tree_change = db.change_made_by(user, number)
    (:trees(change), _) => details.tree_change = change
  }

  details.stakes = details.effect.map(it => saved.stakes(it))
  details
}

// What every proposal's page has, whatever its kind and its status.
fn common_details(
  db: State,
  accounts: Members,
  user: User,
  number: Int,
  saved: Correction,
) -> Details {
  Details {
    summary: summary_of(db, accounts, user, number, saved),
    reasoning: saved.proposal.reasoning,
    reviews: saved.verdicts.map((id, verdict) => Review {
      reviewer: db.name_of(user, id),
      verdict,
      is_discounted: saved.is_discounted(id, accounts),
    }),
    remarks: db.remarks_for(user, number).map(it => Remark {
      person: db.name_of(user, it.person_id),
      at: it.at,
      deed: it.deed,
      note: it.note,
    }),
    my_verdict: saved.verdicts.get(user.id),
    allowed: Action.all.filter(action => state.may(user, action, saved)),
    may_propose_again: db.may_propose_again(user, number, saved),
    effect: saved.final_effect,
  }
}

fn undoing_for(db: State, user: User, now: Moment, number: Int) -> Undoing {
  accepted = db.acceptance_by(user, number) else return :not_offered
  :blocked(accepted.obstacle_to_undo(db.study_for(user), now) else return :offered)
}

fn rivals_of(db: State, user: User, own_number: Int, changes: MarkChanges) -> List<Rival> {
  db.open_corrections_for(user).filter_map(((number, other)) => {
    :marks(theirs, specimen) = other.proposal.subject else return none
    if number == own_number or not theirs.shares_a_mark_with(changes) { return none }
    Rival { number, author: db.name_of(user, other.proposal.author_id), specimen }
  })
}

fn moves_by_trait(changes: MarkChanges, study: Study) -> Map<Text, List<Int>> {
  Map.of(changes.list(), it => (it.cell.trait_name, forecast.moves_of(study, it.cell, it.to)))
}

fn summary_of(db: State, accounts: Members, user: User, number: Int, saved: Correction) -> Summary {
  Summary {
    number,
    author: db.name_of(user, saved.proposal.author_id),
    proposed_at: saved.proposal.at,
    topic: match saved.proposal.subject {
      :marks(changes, specimen) => :marks(changes, specimen)
      :trees(change) => :tree(tree_topic(change))
    },
    status: db.status_of(user, number, saved),
    approvals: saved.approvals(accounts),
    objections: saved.objections(),
    awaits_my_review: state.awaits_review_by(user, saved),
    changed_lead: saved.final_effect is some(effect) and effect.changes_lead(),
  }
}

fn tree_topic(change: TreeChange) -> TreeTopic {
  TreeTopic { name: change.target().name, description: change.describe() }
}

// `effect` is what it would do to `study`.
fn open_tree_topic(change: TreeChange, study: Study, effect: Effect) -> Topic {
  :tree(TreeTopic {
    ..tree_topic(change),
    changes_lead: effect.changes_lead(),
    obstacle: change.obstacle(study),
  })
}
