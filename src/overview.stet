// What every screen starts from.
import server/backend { User }
import ../share/study { Study }
import ./state { State }

pub data Overview { study: Study, revision: Int, my_name: Text, is_lead: Bool, to_review: Int }

export query get(user: User, db: State) -> Overview {
  Overview {
    study: db.study_for(user),
    revision: db.revision,
    my_name: db.name_of(user, user.id),
    is_lead: state.is_lead(user.role),
    to_review: db.count_to_review(user),
  }
}
