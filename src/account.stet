// Signing in, and a user's own account. People join by invitation, in people.stet.
import calls { Edit }
import server/backend { Password, Session, User }
import server/members { Members }
import ./naming
import ./roles { Role }
import ./state { database, State }

pub type UserName = state.Name

pub fn name_of(db: State, user_id: Str) -> Text { db.names.get(user_id) else "" }

// Anyone can take a name that looks like a colleague's, but nobody can change their address.
pub fn address_of(accounts: Members, user_id: Str) -> Text {
  accounts.get(user_id)?.name else panic("only an unused invitation is ever removed")
}

pub fn is_anothers_name(db: State, user_id: Str, name: Str) -> Bool {
  key = naming.key(name)
  db.names.all().to_list().any(((id, other)) => id != user_id and naming.key(other) == key)
}

// Most screens show people only by name, so two with one name could pass for each other.
pub fn set_name(edit db: State, user_id: Str, name: UserName) {
  naming.check_is_readable(name)
  if is_anothers_name(db, user_id, name) {
    fail calls.invalid("Someone else on the team has that name.")
  }

  db.names.put(user_id, name)
}

export query my_name(user: User, db: State) -> UserName {
  db.names.get(user.id) else panic("an account is saved with a name")
}

export mutation rename(user: User, edit db: State, name: Edit<UserName>) -> UserName {
  new_name = name.over(my_name(user, db))
  set_name(edit db, user.id, new_name)
  new_name
}

export query is_manager(user: User) -> Bool { roles.is_manager(user.role) }
export query is_admin(user: User) -> Bool { user.role >= Role.admin.rank() }

export mutation sign_in(edit session: Session, email: Text, password: Password) by anyone {
  safe to repeat

  backend.sign_in(edit session, email, password, database)
}

export mutation change_password(
  edit session: Session,
  user: User,
  old_password: Password,
  new_password: Password,
) {
  backend.change_password(edit session, user, old_password, new_password, database, (_, _) => {})
}
