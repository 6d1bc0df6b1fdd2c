// Signing in, and a user's own account.
import calls { Edit }
import server/backend { Password, Session, Staff, Tx, User }
import ./case_file { Account, Signature }
import ./roles
import ./state { State, database }

pub type UserName = state.UserName

pub fn name_of(db: State, user_id: Str) -> Text { db.names.get(user_id) else "" }

// Whoever is making this change.
pub fn signature(db: State, tx: Tx) -> Signature {
  member = tx.members.get(tx.user_id) else panic("whoever is signed in has an account")
  Signature {
    name: name_of(db, tx.user_id),
    account: Account { id: tx.user_id, email: member.name },
  }
}

export query my_name(user: User, db: State) -> Text { name_of(db, user.id) }

export query is_supervisor(user: User) -> Bool { roles.is_supervisor(user.role) }

// Names go on approvals, so a registrar can't choose their own.
export mutation rename(staff: Staff, edit db: State, name: Edit<UserName>) -> UserName {
  change_name(edit db, staff.id, name)
}

pub fn change_name(edit db: State, id: Str, name: Edit<UserName>) -> UserName {
  new_name = name.over(db.names.get(id) else fail calls.not_found("That account has been removed."))
  db.names.put(id, new_name)
  new_name
}

export mutation sign_in(edit session: Session, email: Text, password: Password) by anyone {
  safe to repeat

  backend.sign_in(edit session, email, password, database)
}

export mutation change_password(
  edit session: Session,
  user: User,
  old_password: Password,
  new_password: Password,
) {
  backend.change_password(edit session, user, old_password, new_password, database, (_, _) => {})
}
