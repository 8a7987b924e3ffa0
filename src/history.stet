// Every change to the study since review opened, with the scores that it left.
import server/backend { User }
import ../share/event { Event }
import ../share/scoring { Standing }
import ./state { State }

// What an accepted correction rested on. `approvers` has only those who counted.
pub data Grounds { specimen: Text, author: Text, approvers: List<Text> }

pub data Step {
  key revision: Int,
  person: Text,
  at: Moment,
  event: Event,
  grounds: Grounds?,
  standings: List<Standing>,
}

// The oldest come first.
export query list(user: User, db: State) -> List<Step> {
  db.history_for(user).map(((revision, entry)) => Step {
    revision,
    person: db.name_of(user, entry.person_id),
    at: entry.at,
    event: entry.event,
    grounds: grounds_for(db, user, entry.event),
    standings: entry.standings,
  })
}

// A closed correction never changes, so an entry needs no copy of these, however old it is.
fn grounds_for(db: State, user: User, event: Event) -> Grounds? {
  (number, _) = try event.correction()
  accepted = db.correction_for(user, number)
  :marks(_, specimen) = accepted.proposal.subject else panic("the entry is for a correction")
  Grounds {
    specimen,
    author: db.name_of(user, accepted.proposal.author_id),
    approvers: accepted.final_approvers().map(id => db.name_of(user, id)),
  }
}
