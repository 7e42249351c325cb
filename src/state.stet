// What the server saves, and the rules that it follows. Rows are held in memory, and each change is
// synced to a log on disk before the reply is sent.
import unicode
import server/members
import server/saved_state
import server/store
import ./roles { Role }

// A form shows the message that follows each `where`.
pub type UserName = Text
  where not it.is_blank() and it.char_count() <= 100, "Enter a name of up to 100 characters."

pub type Label = Text
  where not it.is_blank() and it.char_count() <= 12,
    "Enter what's painted on it, in up to 12 characters."

pub type Directions = Text where it.char_count() <= 100, "Keep the directions to 100 characters."

pub data Profile { name: UserName }

pub data Space { label: Label, directions: Directions = "" }

pub data SpaceIndexes { label: store.Index<Text> }

pub SpaceIndexes is store.Indexes<Text, Space> {
  fn add_keys(edit self, _id: Text, space: Space) {
    @label.add_unique(unicode.name_key(space.label))
  }
}

pub type State {
  pub profiles: store.Table<Text, Profile> = store.Table(),  // by account id
  pub spaces: store.Table<Text, Space, store.InMemory, SpaceIndexes> = store.Table(),
}

pub State is store.Tables

pub const database = saved_state.Database<State>.new()

// Users sign in with an email address that they've shown is theirs. Their session is in a cookie.
pub const store_options: saved_state.Options = saved_state.Options {
  members: members.Options {
    token_transport: :cookie,
    names: :confirmed_emails,
    // So that an admin who leaves can be removed by another. Any admin can then demote or disable
    // the rest, so say that in your README.
    top_role: Role.admin.rank(),
  },
}

pub State is saved_state.Stored {
  keeps_members = true
  keeps_jobs = true
  staff_role = Role.manager.rank()  // The lowest rank for an export that takes `Staff`.

  // This runs after every change, whichever mutation or job made it. If a rule is broken, nothing
  // is saved.
  fn rules(before: State, after: State, edit tx: saved_state.Tx) {
    State { profiles, spaces } = after
    is_manager = tx.role >= Role.manager.rank()

    only_own_profile = profiles.all_changes(before.profiles, (id, _, _) => id == tx.user_id)
    tx.guard_rule(
      "only a manager can change someone else's profile",
      only_own_profile or is_manager,
    )

    same_spaces = spaces.all_changes(before.spaces, (_, _, _) => false)
    tx.guard_rule("only a manager can change the spaces", same_spaces or is_manager)
  }
}

pub fn State.name_of(self, person: Str) -> Text {
  @profiles.get(person)?.name else "A former coworker"
}
