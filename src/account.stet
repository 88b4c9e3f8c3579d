// Joining, signing in, and a user's own account.
import calls { Edit }
import server/backend { Password, Session, User }
import ../share/joining { anyone_may_join }
import ./account_mail
import ./roles { Role }
import ./state { database, State }

pub type UserName = state.UserName

// Everyone who has an account has a folder, so a clerk is a reader too.
pub data Reader { key id: Text, name: UserName, folder_number: Int }

pub fn Reader.new(db: State, id: Str) -> Reader {
  label = db.labels.get(id) else panic("every account has a folder")
  Reader { id, name: label.name, folder_number: label.number }
}

pub data Me { name: UserName, is_clerk: Bool, is_owner: Bool }

export query me(user: User, db: State) -> Me {
  Me {
    name: Reader(db, user.id).name,
    is_clerk: roles.is_clerk(user.role),
    is_owner: user.role >= Role.owner.rank(),
  }
}

export mutation rename(user: User, edit db: State, name: Edit<UserName>) -> UserName {
  new_name = name.over(Reader(db, user.id).name)
  db.set_name(user.id, new_name)
  new_name
}

// The page calls this twice: the first call mails a code, and the second brings it. Without that, a
// stranger could take someone's address, and be given their records by staff who go by it. The
// function that's passed last runs in the transaction that adds the user. It can refuse them or
// save rows.
export mutation join(
  edit session: Session,
  name: UserName,
  email: Text,
  password: Password,
  code: Text?,
) by anyone {
  safe to repeat

  if not anyone_may_join { fail calls.forbidden("You need an invitation to join.") }
  account_mail.check_can_send()
  backend.sign_up_with_code(edit session, email, password, code, database, (draft, user) => {
    draft.state.set_name(user.id, name)
  })
}

export mutation sign_in(edit session: Session, email: Text, password: Password) by anyone {
  safe to repeat

  backend.sign_in(edit session, email, password, database)
}

export mutation change_password(
  edit session: Session,
  user: User,
  old_password: Password,
  new_password: Password,
) {
  backend.change_password(edit session, user, old_password, new_password, database, (_, _) => {})
}
