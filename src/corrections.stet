// Corrections as the page shows them. Their counts depend on the accounts, which a query that takes
// `db` can't read, so these get both from `database`.
import server/backend { User }
import server/members { Members }
import ../share/review { Action, Change, Deed, Stakes, Status, Verdict }
import ../share/scoring { Effect }
import ./correction { Correction }
import ./state { database, State }

pub data Summary {
  key number: Int,
  author: Text,
  proposed_at: Moment,
  change: Change,
  specimen: Text,
  status: Status,
  approvals: Int,
  objections: Int,
  awaits_my_review: Bool,
  changed_lead: Bool,  // This is only true once it's accepted.
}

pub data Review { reviewer: Text, verdict: Verdict, is_discounted: Bool }

pub data Remark { person: Text, at: Moment, deed: Deed, note: Text }

pub data Details {
  summary: Summary,
  reasoning: Text,
  reviews: List<Review>,
  remarks: List<Remark>,
  my_verdict: Verdict?,
  allowed: List<Action>,

  // What it would do today if it's open, or what it did if it was accepted.
  effect: Effect?,
  stakes: Stakes?,
}

// The newest come first.
export query list(user: User) -> List<Summary> {
  (db, accounts) = (database.state(), database.members())
  db.corrections_for(user)
    .reversed()
    .map(((number, saved)) => summary(db, accounts, user, number, saved))
}

export query get(user: User, number: Int) -> Details {
  (db, accounts) = (database.state(), database.members())
  saved = db.correction_for(user, number)
  effect: Effect? = if saved.status is :open {
    saved.effect_on(db.study_for(user))
  } else {
    saved.final_effect
  }

  Details {
    summary: summary(db, accounts, user, number, saved),
    reasoning: saved.proposal.reasoning,
    reviews: saved.verdicts.map((id, verdict) => Review {
      reviewer: db.name_of(user, id),
      verdict,
      is_discounted: saved.is_discounted(id, accounts),
    }),
    remarks: db.remarks_for(user, number).map(it => Remark {
      person: db.name_of(user, it.person_id),
      at: it.at,
      deed: it.deed,
      note: it.note,
    }),
    my_verdict: saved.verdicts.get(user.id),
    allowed: Action.all.filter(action => state.may(user, action, saved)),
    stakes: effect.map(it => saved.stakes(it)),
    effect,
  }
}

fn summary(db: State, accounts: Members, user: User, number: Int, saved: Correction) -> Summary {
  Summary {
    number,
    author: db.name_of(user, saved.proposal.author_id),
    proposed_at: saved.proposal.at,
    change: saved.proposal.change,
    specimen: saved.proposal.specimen,
    status: saved.status,
    approvals: saved.approvals(accounts),
    objections: saved.objections(),
    awaits_my_review: state.awaits_review_by(user, saved),
    changed_lead: saved.final_effect is some(effect) and effect.changes_lead(),
  }
}
