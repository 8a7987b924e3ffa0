// Every change to the study since review opened, with the scores that it left.
import server/backend { User }
import ../share/event { Event }
import ../share/scoring { Standing }
import ./state { State }

pub data Step {
  key revision: Int,
  person: Text,
  at: Moment,
  event: Event,
  standings: List<Standing>,
}

// The oldest come first.
export query list(user: User, db: State) -> List<Step> {
  db.history_for(user).map(((revision, entry)) => Step {
    revision,
    person: db.name_of(user, entry.person_id),
    at: entry.at,
    event: entry.event,
    standings: entry.standings,
  })
}
