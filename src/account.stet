// Signing in, and a member's own account. Nobody joins by themselves, since a stranger could then
// write in a history that can't be erased. The head invites each member, in people.stet.
import server/backend { Password, Session, User }
import ./roles
import ./state { database, State }

pub fn name_of(db: State, user_id: Str) -> Text { db.names.get(user_id) else "" }

pub data Me { id: Text, name: Text, is_head: Bool }

export query me(user: User, db: State) -> Me {
  Me { id: user.id, name: name_of(db, user.id), is_head: roles.is_head(user.role) }
}

export mutation sign_in(edit session: Session, email: Text, password: Password) by anyone {
  safe to repeat

  backend.sign_in(edit session, email, password, database)
}

export mutation change_password(
  edit session: Session,
  user: User,
  old_password: Password,
  new_password: Password,
) {
  backend.change_password(edit session, user, old_password, new_password, database, (_, _) => {})
}
