// Signing in, and a user's own account. People join by an invitation, in people.stet.
import calls { Edit }
import server/backend { Password, Session, User }
import ./access
import ./roles { Role }
import ./rows { Name }
import ./state { database, State }

pub fn name_of(db: State, user_id: Str) -> Name { db.names.get(user_id) else "Someone" }

pub data Me { name: Name, role: Role }

export query me(user: User, db: State) -> Me {
  Me { name: name_of(db, user.id), role: roles.with_rank(user.role) }
}

export query is_recruiter(user: User) -> Bool { access.as_recruiter(user) is not none }

export mutation rename(user: User, edit db: State, change: Edit<Name>) -> Name {
  name = change.over(name_of(db, user.id))
  save_name(edit db, user.id, name)
  name
}

// Results are shown under their author's name, so a namesake would seem to have entered them.
pub fn save_name(edit db: State, user_id: Str, name: Name) {
  if db.names.get(user_id) == name { return }  // A name that's shared already may be kept.
  if db.colleague_has_name(user_id, name) {
    fail calls.invalid("Someone else on the team has that name.", field: "name")
  }

  db.names.put(user_id, name)
}

export mutation sign_in(edit session: Session, email: Text, password: Password) by anyone {
  safe to repeat

  backend.sign_in(edit session, email, password, database)
}

export mutation change_password(
  edit session: Session,
  user: User,
  old_password: Password,
  new_password: Password,
) {
  backend.change_password(edit session, user, old_password, new_password, database, (_, _) => {})
}
