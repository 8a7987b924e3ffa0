// Signing in, and a user's own account. People join only by a lead's invitation (people.stet).
import calls { Edit }
import server/backend { Password, Session, User }
import ./state { database, State }

pub type UserName = state.UserName

export query my_name(user: User, db: State) -> UserName { db.name_of(user, user.id) }

export mutation rename(user: User, edit db: State, name: Edit<UserName>) -> UserName {
  new_name = name.over(db.name_of(user, user.id))
  db.check_name_is_free(user, new_name, user.id)
  db.put_name(user.id, new_name)
  new_name
}

export mutation sign_in(edit session: Session, email: Text, password: Password) by anyone {
  safe to repeat

  backend.sign_in(edit session, email, password, database)
}

export mutation change_password(
  edit session: Session,
  user: User,
  old_password: Password,
  new_password: Password,
) {
  backend.change_password(edit session, user, old_password, new_password, database, (_, _) => {})
}
