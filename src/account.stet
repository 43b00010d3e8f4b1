// Joining, signing in, and a user's own account.
import calls { Edit }
import server/backend { Password, Session, User }
import ../share/names { UserName }
import ./new_accounts
import ./roles { Role }
import ./state { database, State }

pub fn name_of(db: State, user_id: Str) -> Text { db.names.get(user_id) else "" }

export query my_name(user: User, db: State) -> UserName {
  db.names.get(user.id) else fail calls.not_found()
}

export mutation rename(user: User, edit db: State, name: Edit<UserName>) -> UserName {
  new_name = name.over(my_name(user, db))
  names.check_new_user_name(new_name)
  db.names.put(user.id, new_name)
  new_name
}

export query is_host(user: User) -> Bool { user.role >= Role.host.rank() }
export query is_admin(user: User) -> Bool { user.role >= Role.admin.rank() }

// Gives a visitor an account.
export mutation join(
  edit session: Session,
  name: UserName,
  email: Text,
  password: Password,
  code: Text?,
) by anyone {
  safe to repeat

  new_accounts.for_visitor(edit session, name, email, password, code)
}

export mutation sign_in(edit session: Session, email: Text, password: Password) by anyone {
  safe to repeat

  backend.sign_in(edit session, email, password, database)
}

export mutation change_password(
  edit session: Session,
  user: User,
  old_password: Password,
  new_password: Password,
) {
  backend.change_password(edit session, user, old_password, new_password, database, (_, _) => {})
}
