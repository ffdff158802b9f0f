// Signing in, and a user's own account.
import calls { Edit }
import error
import server/backend { Password, Session, User }
import ../share/names { flaw, name_key, UserName }
import ./access
import ./roles { Role }
import ./state { database, State }

pub fn name_of(db: State, user_id: Str) -> UserName { db.names.get(user_id) else "Someone" }

pub fn is_taken(db: State, name: Str) -> Bool {
  claim result == any id: Text {
    db.names.row(id) is some(it) and name_key(it) == name_key(name)
  }

  prove every id in db.names.rows_with(it => it.name, name_key(name)).keys() {
    db.names.row(id) is some(it) and name_key(it) == name_key(name)
  }

  db.names.count_by(it => it.name, name_key(name)) > 0
}

// This doesn't use `calls.invalid`, since adding the first lead can only fail with an
// `error.Error`.
pub fn set_name(edit db: State, user_id: Str, name: UserName) {
  spec had_it = (old db).names.row(user_id) is some(own) and name_key(own) == name_key(name)

  // The store's rule would be kept by a server that refused every name.
  claim succeeds
    == (((old db).names.row(user_id) == name or flaw(name) is none)
      and (had_it or every id: Text {
        if (old db).names.row(id) is some(other) { name_key(other) != name_key(name) }
      }))

  claim if succeeds {
    db.names.row(user_id) == name
      and db.names.differs_only_at((old db).names, user_id)
      and (had_it or db.names.count_by(it => it.name, name_key(name)) == 1)
  }

  if db.names.get(user_id) != name and flaw(name) is some(found) {
    fail error.bad_request("{found.reason}")
  }

  is_own = db.names.get(user_id) is some(own) and name_key(own) == name_key(name)
  if not is_own and is_taken(db, name) { fail error.bad_request("That name is taken.") }
  db.names.put(user_id, name)
}

pub data Me { id: Text, name: UserName, role: Role, allowed: List<access.Action> }

export query me(user: User, db: State) -> Me {
  Me {
    id: user.id,
    name: name_of(db, user.id),
    role: roles.with_rank(user.role),
    allowed: access.allowed(user),
  }
}

export mutation rename(user: User, edit db: State, change: Edit<UserName>) -> UserName {
  name = change.over(name_of(db, user.id))
  set_name(edit db, user.id, name)
  name
}

// The plan shows which software will go without security fixes, so the only way in is a release
// lead's invitation. The page never calls this. It's here to tell a stranger who does.
export mutation join(
  edit _session: Session,
  name: UserName,
  email: Text,
  password: Password,
  code: Text?,
) by anyone {
  safe to repeat

  _ = (name, email, password, code)  // Without these parameters, they'd be told of unknown fields.
  fail calls.forbidden("You need an invitation to join.")
}

export mutation sign_in(edit session: Session, email: Text, password: Password) by anyone {
  safe to repeat

  backend.sign_in(edit session, email, password, database)
}

export mutation change_password(
  edit session: Session,
  user: User,
  old_password: Password,
  new_password: Password,
) {
  backend.change_password(edit session, user, old_password, new_password, database, (_, _) => {})
}
