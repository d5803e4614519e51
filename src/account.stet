// Signing in, and a user's own account. People join by invitation, in people.stet.
import calls { Edit }
import server/backend { Password, Session, User }
import ./roles { Role }
import ./state { database, State }

pub type UserName = state.Name

pub fn name_of(db: State, user_id: Str) -> Text { db.names.get(user_id) else "" }

export query my_name(user: User, db: State) -> UserName {
  db.names.get(user.id) else panic("an account is saved with a name")
}

export mutation rename(user: User, edit db: State, name: Edit<UserName>) -> UserName {
  new_name = name.over(my_name(user, db))
  db.names.put(user.id, new_name)
  new_name
}

export query is_manager(user: User) -> Bool { roles.is_manager(user.role) }
export query is_admin(user: User) -> Bool { user.role >= Role.admin.rank() }

export mutation sign_in(edit session: Session, email: Text, password: Password) by anyone {
  safe to repeat

  backend.sign_in(edit session, email, password, database)
}

export mutation change_password(
  edit session: Session,
  user: User,
  old_password: Password,
  new_password: Password,
) {
  backend.change_password(edit session, user, old_password, new_password, database, (_, _) => {})
}
