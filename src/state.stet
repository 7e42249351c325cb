// What the server saves, and how to read it. Rows are held in memory, and each change is synced to
// a log on disk before the reply is sent.
part state_rules

import time { Date }
import unicode
import server/members
import server/private_rows { Private }
import server/saved_state
import server/store
import ./calendar { Calendar }
import ./day { Day }
import ./day_rules
import ./events { Event }
import ./roles { Role }
import ./standby_rules
import ./update_rules
import ./updates

// A form shows the message that follows each `where`.
pub type UserName = Text
  where not it.is_blank() and it.char_count() <= 100, "Enter a name of up to 100 characters."

pub type Label = Text
  where not it.is_blank() and it.char_count() <= 12,
    "Enter what's painted on it, in up to 12 characters."

// This isn't part of `Label`, since labels that were saved without it still have to open.
pub fn has_control_character(label: Str) -> Bool { label.chars.any(it => it.is_unsafe_to_print()) }

pub type Directions = Text where it.char_count() <= 100, "Keep the directions to 100 characters."

// How many days of a week a borrower may ask for in advance.
pub type Share = Int where 1 <= it <= 6, "Choose from 1 to 6 days."

// Changing a space rewrites every planned day, which has to fit in one request's memory. Closed
// spaces count too.
pub const max_spaces = 1000

pub data Profile { name: UserName, wants_mail: Bool = true, last_read_update: Text = "" }

pub data Space { label: Label, directions: Directions = "" }

pub data SpaceIndexes { label: store.Index<Text> }

pub SpaceIndexes is store.Indexes<Text, Space> {
  fn add_keys(edit self, _id: Text, space: Space) {
    @label.add_unique(unicode.name_key(space.label))
  }
}

// All that one change meant for one person.
pub data Update { at: Moment, events: List<Event> }

pub data UpdateIndexes { at: store.Index<Moment> }

pub UpdateIndexes is store.Indexes<(Text, Text), Private<Update>> {
  fn add_keys(edit self, _key: (Text, Text), stored: Private<Update>) {
    at = stored.read_for_index(@at).at
    @at.add(at)
  }
}

pub type State {
  pub profiles: store.Table<Text, Profile> = store.Table(),  // by account id
  pub spaces: store.Table<Text, Space, store.InMemory, SpaceIndexes> = store.Table(),
  pub calendar: Calendar = Calendar {},
  pub share: Share? = none,  // None limits nobody.

  // The plan for any day that nobody has changed, which is also the record of who holds what.
  pub usual_day: Day = Day(),
  pub days: store.Table<Date, Day> = store.Table(),

  // Who is on standby for each day, in the order that they went on it.
  pub standbys: store.Table<Date, List<Text>> = store.Table(),

  // By account id, and then by an id that grows with time.
  pub updates: store.Table<(Text, Text), Private<Update>, store.InMemory, UpdateIndexes> =
    store.Table(),
}

pub State is store.Tables

pub fn State.day(self, date: Date) -> Day { @days.get(date) else @usual_day }

pub fn State.on_standby(self, date: Date) -> List<Text> { @standbys.get(date) else [] }

pub fn State.is_on_standby(self, person: Str, date: Date) -> Bool {
  @standbys.read(date, people => people.has(person)) == true
}

// Spaces are closed and never removed, so every id in a day is that of a space.
pub fn State.space(self, id: Str) -> Space {
  @spaces.get(id) else panic("a space is never removed")
}

pub fn State.name_of(self, person: Str) -> Text {
  @profiles.get(person)?.name else "A former coworker"
}

pub const database = saved_state.Database<State>.new()

// Users sign in with an email address that they've shown is theirs. Their session is in a cookie.
pub const store_options: saved_state.Options = saved_state.Options {
  members: members.Options {
    token_transport: :cookie,
    names: :confirmed_emails,
    // So that an admin who leaves can be removed by another.
    top_role: Role.admin.rank(),
  },
}
