// Who may see and do what. An export that's only for managers takes `Staff` in place of `User`.
import calls
import server/backend { User }
import server/private_rows { Private }
import ./roles { Role }
import ./state { Profile, State }

pub fn has_role(user: User, least: Role) -> Bool { user.role >= least.rank() }

pub fn own_profile(db: State, user: User) -> Profile {
  db.profiles.get(user.id) else fail calls.not_found("Your account has been removed.")
}

// Returns none if the row is someone else's.
pub fn own<T>(user: User, stored: Private<T>) -> read T? {
  from stored

  claim if result is not none { stored.owner == user.id }

  stored.read(private_rows.read_as(user.id))
}
