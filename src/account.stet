// Signing in, and a user's own account. Nobody joins by themselves: people.stet invites them.
import calls { Edit }
import server/backend { Password, Session, User }
import ./access
import ./state { database, State }

pub type UserName = state.UserName

pub data Me { name: UserName, wants_mail: Bool, is_manager: Bool, is_admin: Bool }

export query me(user: User, db: State) -> Me {
  profile = access.own_profile(db, user)
  Me {
    name: profile.name,
    wants_mail: profile.wants_mail,
    is_manager: access.has_role(user, :manager),
    is_admin: access.has_role(user, :admin),
  }
}

export mutation rename(user: User, edit db: State, name: Edit<UserName>) -> UserName {
  var profile = access.own_profile(db, user)
  profile.name = name.over(profile.name)
  db.profiles.put(user.id, profile)
  profile.name
}

export mutation set_wants_mail(user: User, edit db: State, wants_mail: Bool) {
  var profile = access.own_profile(db, user)
  profile.wants_mail = wants_mail
  db.profiles.put(user.id, profile)
}

export mutation sign_in(edit session: Session, email: Text, password: Password) by anyone {
  safe to repeat

  backend.sign_in(edit session, email, password, database)
}

export mutation change_password(
  edit session: Session,
  user: User,
  old_password: Password,
  new_password: Password,
) {
  backend.change_password(edit session, user, old_password, new_password, database, (_, _) => {})
}
