// What the server saves, and the rules that it follows. Rows are held in memory, and each change is
// synced to a log on disk before the reply is sent.
import time { Date }
import unicode
import server/members
import server/private_rows { Private }
import server/saved_state
import server/store
import ./calendar { Calendar }
import ./day { Day }
import ./day_rules
import ./events { Event }
import ./roles { Role }
import ./schedule
import ./standby
import ./standby_rules
import ./updates

// A form shows the message that follows each `where`.
pub type UserName = Text
  where not it.is_blank() and it.char_count() <= 100, "Enter a name of up to 100 characters."

pub type Label = Text
  where not it.is_blank() and it.char_count() <= 12,
    "Enter what's painted on it, in up to 12 characters."

// This isn't part of `Label`, since labels that were saved without it still have to open.
pub fn has_control_character(label: Str) -> Bool { label.chars.any(it => it.is_unsafe_to_print()) }

pub type Directions = Text where it.char_count() <= 100, "Keep the directions to 100 characters."

// How many days of a week a borrower may ask for in advance.
pub type Share = Int where 1 <= it <= 6, "Choose from 1 to 6 days."

// Changing a space rewrites every planned day, which has to fit in one request's memory. Closed
// spaces count too.
pub const max_spaces = 1000

pub data Profile { name: UserName, wants_mail: Bool = true, last_read_update: Text = "" }

pub data Space { label: Label, directions: Directions = "" }

pub data SpaceIndexes { label: store.Index<Text> }

pub SpaceIndexes is store.Indexes<Text, Space> {
  fn add_keys(edit self, _id: Text, space: Space) {
    @label.add_unique(unicode.name_key(space.label))
  }
}

// All that one change meant for one person.
pub data Update { at: Moment, events: List<Event> }

pub data UpdateIndexes { at: store.Index<Moment> }

pub UpdateIndexes is store.Indexes<(Text, Text), Private<Update>> {
  fn add_keys(edit self, _key: (Text, Text), stored: Private<Update>) {
    at = stored.read_for_index(@at).at
    @at.add(at)
  }
}

pub type State {
  pub profiles: store.Table<Text, Profile> = store.Table(),  // by account id
  pub spaces: store.Table<Text, Space, store.InMemory, SpaceIndexes> = store.Table(),
  pub calendar: Calendar = Calendar {},
  pub share: Share? = none,  // None limits nobody.

  // The plan for any day that nobody has changed, which is also the record of who holds what.
  pub usual_day: Day = Day(),
  pub days: store.Table<Date, Day> = store.Table(),

  // Who is on standby for each day, in the order that they went on it.
  pub standbys: store.Table<Date, List<Text>> = store.Table(),

  // By account id, and then by an id that grows with time.
  pub updates: store.Table<(Text, Text), Private<Update>, store.InMemory, UpdateIndexes> =
    store.Table(),
}

pub State is store.Tables

pub const database = saved_state.Database<State>.new()

// Users sign in with an email address that they've shown is theirs. Their session is in a cookie.
pub const store_options: saved_state.Options = saved_state.Options {
  members: members.Options {
    token_transport: :cookie,
    names: :confirmed_emails,
    // So that an admin who leaves can be removed by another.
    top_role: Role.admin.rank(),
  },
}

pub State is saved_state.Stored {
  keeps_members = true
  keeps_jobs = true
  staff_role = Role.manager.rank()  // The lowest rank for an export that takes `Staff`.

  fn add_to_change(before: State, edit after: State, edit tx: saved_state.Tx) {
    updates.record(before, edit after, edit tx)
  }

  // This runs after every change, whichever mutation or job made it. If a rule is broken, nothing
  // is saved.
  fn rules(before: State, after: State, edit tx: saved_state.Tx) {
    State { profiles, spaces, calendar, share, usual_day, days: _, standbys: _, updates: _ } = after
    is_manager = tx.role >= Role.manager.rank()

    only_own_profile = profiles.all_changes(before.profiles, (id, _, _) => id == tx.user_id)
    kept_profiles = tx.keeps_rule(
      "only a manager can change someone else's profile",
      only_own_profile or is_manager,
    )
    proved require kept_profiles

    same_office = spaces.all_changes(before.spaces, (_, _, _) => false)
      and usual_day == before.usual_day
      and calendar == before.calendar
    kept_office = tx.keeps_rule(
      "only a manager can change the spaces or the time zone",
      same_office or is_manager,
    )
    proved require kept_office

    kept_share =
      tx.keeps_rule("only a manager can change the share", share == before.share or is_manager)
    proved require kept_share

    spaces_stay = spaces.all_changes(before.spaces, (_, _, space) => space is not none)
    kept_spaces = tx.keeps_rule("a space is never removed", spaces_stay)
    proved require kept_spaces

    // An office that was saved with more keeps them.
    is_within_limit = spaces.size() <= max(max_spaces, before.spaces.size())
    kept_limit = tx.keeps_rule("no space is added beyond the limit", is_within_limit)
    proved require kept_limit

    labels_are_plain = spaces.all_new_values(
      before.spaces,
      space => space.label,
      label => not has_control_character(label),
    )
    kept_labels = tx.keeps_rule("a new label has no control character", labels_are_plain)
    proved require kept_labels

    guard_dates(before, after, edit tx)
    guard_days(before, after, edit tx)
    guard_standbys(before, after, edit tx)
    guard_updates(before, after, edit tx)
  }
}

fn guard_dates(before: State, after: State, edit tx: saved_state.Tx) {
  today = before.calendar.today(tx.now)

  past_is_fixed =
    after.days.all_changes(before.days, (date, _, day) => (day is none) == (date < today))
  tx.guard_rule("a day that's over can only be forgotten, and no other can be", past_is_fixed)

  goes_forward = after.calendar.today(tx.now) >= today or after.days.size() == 0
  kept_date = tx.keeps_rule("a day that has begun doesn't become tomorrow again", goes_forward)
  proved require kept_date
}

// `Day.apply` is proved to keep these rules. Here they also catch a mutation that gives it the
// wrong person or the wrong time, or that replaces a whole day.
fn guard_days(before: State, after: State, edit tx: saved_state.Tx) {
  today = before.calendar.today(tx.now)
  joined = joined_days(before, after, today)

  promises_kept = all_steps(before, after, joined, (_, was, now) => {
    day_rules.keeps_promises(was, now, person => may_leave(tx, person))
  })

  tx.guard_rule("a borrower keeps a promised day unless they give it up", promises_kept)

  holders_kept = all_steps(before, after, joined, (_, was, now) => {
    day_rules.keeps_holders_parked(was, now, person => may_leave(tx, person))
  })

  tx.guard_rule("a holder who has a space keeps one unless they lend it", holders_kept)

  nobody_moved =
    day_rules.moves_nobody(before.day(today), after.day(today), person => person == tx.user_id)
  tx.guard_rule("nobody is moved once the day has begun", nobody_moved)

  tx.guard_rule(
    "a borrower's space changes only if it's wanted back or closed",
    all_steps(before, after, joined, (_, was, now) => day_rules.moves_only_for_cause(was, now)),
  )

  tx.guard_rule(
    "nobody is newly sent to a closed space",
    all_steps(before, after, joined, (_, was, now) => day_rules.sends_to_open_spaces(was, now)),
  )

  // With the rule above, this keeps their space from being promised before it has a new holder.
  leavers_spaces_closed = before.usual_day.held.all((holder, space) => {
    after.usual_day.held.has(holder)
      or not has_lost_account(before, after, tx, holder)
      or not after.usual_day.open.has(space)
  })

  tx.guard_rule("a space is closed when its holder loses their account", leavers_spaces_closed)

  line_kept = all_steps(before, after, joined, (_, was, now) => {
    day_rules.respects_line(was, now, person => may_leave(tx, person))
  })

  tx.guard_rule("the line is served in order, with holders first", line_kept)

  closed_spaces_first = all_steps(before, after, joined, (date, was, now) => {
    date <= today or day_rules.empties_closed_spaces_first(was, now)
  })

  tx.guard_rule("closed spaces are emptied before a borrower is served", closed_spaces_first)

  only_own_days = all_steps(before, after, joined, (date, was, now) => {
    day_rules.asks_only_for(was, now, person => {
      person == tx.user_id or (joined.has(date) and before.is_on_standby(person, date))
    })
  })

  tx.guard_rule("people plan only their own days", only_own_days)

  // Otherwise one change could book or lend all the days that have no plan of their own.
  tx.guard_rule(
    "nobody books or lends the usual day",
    after.usual_day == before.usual_day or day_rules.has_no_plans(after.usual_day),
  )

  tx.guard_rule(
    "every day from today on has the same spaces and holders",
    days_match_spaces(before, after, today),
  )
}

// `guard_days` sees to it that a standby that's due has its turn, ahead of whoever asks next.
fn guard_standbys(before: State, after: State, edit tx: saved_state.Tx) {
  today = before.calendar.today(tx.now)

  tx.guard_rule(
    "nobody gets a day after tomorrow beyond their share",
    standby_rules.keeps_to_share(before, after, today),
  )

  tx.guard_rule(
    "standbys that are due join the line before any plan changes",
    standby_rules.joins_first(before, after, today),
  )

  order_kept =
    standby_rules.keeps_order(before, after, today, tx.user_id, person => may_leave(tx, person))
  tx.guard_rule("people begin and end only their own standbys", order_kept)
}

fn guard_updates(before: State, after: State, edit tx: saved_state.Tx) {
  all_told = all_changed_days(before, after, (was, now) => {
    day_rules.tells_whoever_moves(was, now, person => is_told(before, after, person))
  })

  tx.guard_rule("whoever is served or moved is told", all_told)

  today = before.calendar.today(tx.now)
  tx.guard_rule(
    "whoever joins the line from standby is told",
    standby_rules.tells_whoever_joins(
      before,
      after,
      today,
      person => is_told(before, after, person),
    ),
  )

  // A list of updates is found by its key, and opened by its owner.
  is_theirs = after.updates.all_changes(before.updates, ((person, _), _, update) => {
    update is none or update?.owner == person
  })

  kept_owners = tx.keeps_rule("an update is filed under its owner", is_theirs)
  proved require kept_owners
}

fn is_told(before: State, after: State, person: Str) -> Bool {
  after.updates.count_under(person) > before.updates.count_under(person)
}

fn days_match_spaces(before: State, after: State, today: Date) -> Bool {
  if after.usual_day != before.usual_day {
    return after.days.all()
      .from(today)
      .values()
      .all(day => day_rules.has_same_spaces(day, after.usual_day))
  }

  all_changed_days(before, after, (_, now) => day_rules.has_same_spaces(now, after.usual_day))
}

// Tests each plan that this change saves. A day's first plan is compared with the usual day.
fn all_changed_days(before: State, after: State, rule: fn(Day, Day) -> Bool) -> Bool {
  after.days.all_changes(before.days, (_, saved, changed) => {
    now = changed else return true
    if saved is some(was) { rule(was, now) } else { rule(before.usual_day, now) }
  })
}

// A change that finds standbys due puts them in line first. These are their days' plans in between.
fn joined_days(before: State, after: State, today: Date) -> Map<Date, Day> {
  dates =
    standby.due_dates(before, today).filter(date => date >= today and not after.standbys.has(date))
  if dates.is_empty() { return Map() }
  var caught_up = copy before

  // allow(lost-edit): the change has done the same, and this is only to see how that left things.
  schedule.catch_up(edit caught_up, today)
  Map.of(dates, date => (date, caught_up.day(date)))
}

// Like `all_changed_days`, but joining from standby and the rest of the change are tested as two
// steps. Taken as one, a borrower who was served in the first could seem to have passed a holder
// who came back in the second.
fn all_steps(
  before: State,
  after: State,
  joined: Map<Date, Day>,
  rule: fn(Date, Day, Day) -> Bool,
) -> Bool {
  for date, between in joined {
    if not rule(date, before.day(date), between) or not rule(date, between, after.day(date)) {
      return false
    }
  }

  after.days.all_changes(before.days, (date, saved, changed) => {
    now = changed else return true
    joined.has(date) or rule(date, saved else before.usual_day, now)
  })
}

fn may_leave(tx: saved_state.Tx, person: Str) -> Bool {
  person == tx.user_id or tx.members.get(person)?.disabled == true
}

// Withdrawing an invitation removes its profile.
fn has_lost_account(before: State, after: State, tx: saved_state.Tx, person: Str) -> Bool {
  tx.members.get(person)?.disabled == true
    or (before.profiles.has(person) and not after.profiles.has(person))
}

pub fn State.day(self, date: Date) -> Day { @days.get(date) else @usual_day }

pub fn State.on_standby(self, date: Date) -> List<Text> { @standbys.get(date) else [] }

pub fn State.is_on_standby(self, person: Str, date: Date) -> Bool {
  @standbys.read(date, people => people.has(person)) == true
}

// Spaces are closed and never removed, so every id in a day is that of a space.
pub fn State.space(self, id: Str) -> Space {
  @spaces.get(id) else panic("a space is never removed")
}

pub fn State.name_of(self, person: Str) -> Text {
  @profiles.get(person)?.name else "A former coworker"
}
