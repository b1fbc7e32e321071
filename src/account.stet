// Joining, signing in, and a user's own account.
import calls { Edit }
import error
import server/backend { Password, Session, User }
import ./account_mail
import ./roles { Role }
import ./state { database, Joining, State }

pub type UserName = state.UserName

pub fn name_of(db: State, user_id: Str) -> Text { db.names.get(user_id) else "" }

export query my_name(user: User, db: State) -> UserName { saved_name(db, user) }

export mutation rename(user: User, edit db: State, change: Edit<UserName>) -> UserName {
  claim if succeeds { db.names.row(user.id) == result }
  claim db.names.differs_only_at(old db.names, user.id)

  name = change.over(saved_name(db, user))
  db.names.put(user.id, name)
  name
}

fn saved_name(db: State, user: User) -> UserName {
  db.names.get(user.id) else panic("every account is given a name")
}

export query is_staff(user: User) -> Bool { user.role >= Role.coordinator.rank() }
export query is_admin(user: User) -> Bool { user.role >= Role.admin.rank() }

export query joining(_user: User?, db: State) -> Joining by anyone { db.joining }

// The page calls this twice: the first call mails a code, and the second brings it. Without that, a
// stranger could take someone's address, and be given their records by staff who go by it. The
// function that's passed last runs in the transaction that adds the user. It can refuse them or
// save rows.
export mutation join(
  edit session: Session,
  name: UserName,
  email: Text,
  password: Password,
  code: Text?,
) by anyone {
  safe to repeat

  check_anyone_may_join(database.state())
  account_mail.check_can_send()
  backend.sign_up_with_code(edit session, email, password, code, database, (draft, user) => {
    check_anyone_may_join(draft.state)  // An admin may have chosen while the password was hashed.
    draft.state.names.insert(user.id, name)
  })
}

fn check_anyone_may_join(db: State) {
  if db.joining is not :anyone { fail error.forbidden("You need an invitation to join.") }
}

export mutation sign_in(edit session: Session, email: Text, password: Password) by anyone {
  safe to repeat

  backend.sign_in(edit session, email, password, database)
}

export mutation change_password(
  edit session: Session,
  user: User,
  old_password: Password,
  new_password: Password,
) {
  backend.change_password(edit session, user, old_password, new_password, database, (_, _) => {})
}
