// Who may see and do what. An export that's only for managers takes `Staff` in place of `User`.
import calls
import server/backend { Staff, User }
import ./roles { Role }
import ./state { Profile, Space, State }

pub fn has_role(user: User, least: Role) -> Bool { user.role >= least.rank() }

pub fn own_profile(db: State, user: User) -> Profile {
  db.profiles.get(user.id) else fail calls.not_found("Your account has been removed.")
}
