// Signing in, and a user's own account. Nobody joins by themselves: people.stet invites them.
import server/backend { Password, Session, User }
import ./access
import ./state { database, State }

pub type UserName = state.UserName

pub data Me { name: UserName, is_manager: Bool, is_admin: Bool }

export query me(user: User, db: State) -> Me {
  Me {
    name: access.own_profile(db, user).name,
    is_manager: access.has_role(user, :manager),
    is_admin: access.has_role(user, :admin),
  }
}

export mutation sign_in(edit session: Session, email: Text, password: Password) by anyone {
  safe to repeat

  backend.sign_in(edit session, email, password, database)
}

export mutation change_password(
  edit session: Session,
  user: User,
  old_password: Password,
  new_password: Password,
) {
  backend.change_password(edit session, user, old_password, new_password, database, (_, _) => {})
}
