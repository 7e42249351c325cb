// The store's rules about how the saved days may change.
import time { Date }
import server/saved_state { Tx }
import ./day { Day }
import ./schedule
import ./standby
import ./state { State }

pub fn guard_dates(before: State, after: State, edit tx: Tx) {
  today = before.calendar.today(tx.now)

  past_is_fixed =
    after.days.all_changes(before.days, (date, _, day) => (day is none) == (date < today))
  tx.guard_rule("a day that's over can only be forgotten, and no other can be", past_is_fixed)

  goes_forward = after.calendar.today(tx.now) >= today or after.days.size() == 0
  kept_date = tx.keeps_rule("a day that has begun doesn't become tomorrow again", goes_forward)
  proved require kept_date
}

// `Day.apply` is proved to keep these rules. Here they also catch a mutation that gives it the
// wrong person or the wrong time, or that replaces a whole day.
pub fn guard_days(before: State, after: State, edit tx: Tx) {
  today = before.calendar.today(tx.now)
  joined = joined_days(before, after, today)

  promises_kept = all_steps(before, after, joined, (_, was, now) => {
    keeps_promises(was, now, person => may_leave(tx, person))
  })

  tx.guard_rule("a borrower keeps a promised day unless they give it up", promises_kept)

  holders_kept = all_steps(before, after, joined, (_, was, now) => {
    keeps_holders_parked(was, now, person => may_leave(tx, person))
  })

  tx.guard_rule("a holder who has a space keeps one unless they lend it", holders_kept)

  nobody_moved = moves_nobody(before.day(today), after.day(today), person => person == tx.user_id)
  tx.guard_rule("nobody is moved once the day has begun", nobody_moved)

  tx.guard_rule(
    "a borrower's space changes only if it's wanted back or closed",
    all_steps(before, after, joined, (_, was, now) => moves_only_for_cause(was, now)),
  )

  tx.guard_rule(
    "nobody is newly sent to a closed space",
    all_steps(before, after, joined, (_, was, now) => sends_to_open_spaces(was, now)),
  )

  // With the rule above, this keeps their space from being promised before it has a new holder.
  leavers_spaces_closed = before.usual_day.held.all((holder, space) => {
    after.usual_day.held.has(holder)
      or not has_lost_account(before, after, tx, holder)
      or not after.usual_day.open.has(space)
  })

  tx.guard_rule("a space is closed when its holder loses their account", leavers_spaces_closed)

  line_kept = all_steps(before, after, joined, (_, was, now) => {
    respects_line(was, now, person => may_leave(tx, person))
  })

  tx.guard_rule("the line is served in order, with holders first", line_kept)

  closed_spaces_first = all_steps(before, after, joined, (date, was, now) => {
    date <= today or empties_closed_spaces_first(was, now)
  })

  tx.guard_rule("closed spaces are emptied before a borrower is served", closed_spaces_first)

  only_own_days = all_steps(before, after, joined, (date, was, now) => {
    asks_only_for(was, now, person => {
      person == tx.user_id or (joined.has(date) and before.is_on_standby(person, date))
    })
  })

  tx.guard_rule("people plan only their own days", only_own_days)

  // Otherwise one change could book or lend all the days that have no plan of their own.
  tx.guard_rule(
    "nobody books or lends the usual day",
    after.usual_day == before.usual_day or has_no_plans(after.usual_day),
  )

  tx.guard_rule(
    "every day from today on has the same spaces and holders",
    days_match_spaces(before, after, today),
  )
}

fn days_match_spaces(before: State, after: State, today: Date) -> Bool {
  if after.usual_day != before.usual_day {
    return after.days.all().from(today).values().all(day => has_same_spaces(day, after.usual_day))
  }

  all_changed_days(before, after, (_, _, now) => has_same_spaces(now, after.usual_day))
}

// Whether this change may give up that person's days.
pub fn may_leave(tx: Tx, person: Str) -> Bool {
  person == tx.user_id or tx.members.get(person)?.disabled == true
}

// Withdrawing an invitation removes its profile.
fn has_lost_account(before: State, after: State, tx: Tx, person: Str) -> Bool {
  tx.members.get(person)?.disabled == true
    or (before.profiles.has(person) and not after.profiles.has(person))
}

// Tests each plan that this change saves. A day's first plan is compared with the usual day.
pub fn all_changed_days(before: State, after: State, rule: fn(Date, Day, Day) -> Bool) -> Bool {
  after.days.all_changes(before.days, (date, saved, changed) => {
    now = changed else return true
    if saved is some(was) { rule(date, was, now) } else { rule(date, before.usual_day, now) }
  })
}

// A change that finds standbys due puts them in line first. These are their days' plans in between.
fn joined_days(before: State, after: State, today: Date) -> Map<Date, Day> {
  dates =
    standby.due_dates(before, today).filter(date => date >= today and not after.standbys.has(date))
  if dates.is_empty() { return Map() }
  var caught_up = copy before

  // allow(lost-edit): the change has done the same, and this is only to see how that left things.
  schedule.catch_up(edit caught_up, today)
  Map.of(dates, date => (date, caught_up.day(date)))
}

// Like `all_changed_days`, but joining from standby and the rest of the change are tested as two
// steps. Taken as one, a borrower who was served in the first could seem to have passed a holder
// who came back in the second.
fn all_steps(
  before: State,
  after: State,
  joined: Map<Date, Day>,
  rule: fn(Date, Day, Day) -> Bool,
) -> Bool {
  for date, between in joined {
    if not rule(date, before.day(date), between) or not rule(date, between, after.day(date)) {
      return false
    }
  }

  all_changed_days(before, after, (date, was, now) => joined.has(date) or rule(date, was, now))
}

// ## One day, before and after
// These read a day's fields and not its methods, so that a mistake there isn't repeated here.
// `may_leave` says whose day this change may give up.

fn keeps_promises(before: Day, after: Day, may_leave: fn(Str) -> Bool) -> Bool {
  before.needs.all((person, need) => {
    is_promised = need.is_borrower and before.parked.has(person)
    not is_promised or after.parked.has(person) or has_left(after, person, may_leave)
  })
}

fn keeps_holders_parked(before: Day, after: Day, may_leave: fn(Str) -> Bool) -> Bool {
  after.held.all((holder, _) => {
    after.parked.has(holder) or not before.parked.has(holder) or has_left(after, holder, may_leave)
  })
}

// Someone who is put back in line hasn't given up their day, even if the change is their own.
fn has_left(after: Day, person: Str, may_leave: fn(Str) -> Bool) -> Bool {
  not after.needs.has(person) and may_leave(person)
}

// A new holder is expected on every day, without asking.
fn asks_only_for(before: Day, after: Day, may_ask: fn(Str) -> Bool) -> Bool {
  after.needs.all((person, _) => {
    if has_same_turn(before, after, person) { return true }
    is_new_holder = after.held.has(person) and not before.held.has(person)
    may_ask(person) or is_new_holder
  }) and after.held.all((holder, _) => before.held.has(holder) or after.needs.has(holder))
}

fn moves_nobody(before: Day, after: Day, may_leave: fn(Str) -> Bool) -> Bool {
  before.parked.all((person, space) => match after.parked.get(person) {
    some(new_space) => new_space == space
    none => has_left(after, person, may_leave)
  })
}

fn moves_only_for_cause(before: Day, after: Day) -> Bool {
  before.parked.all((person, was) => {
    space = after.parked.get(person) else return true
    space == was
      or not after.open.has(was)
      or after.held.get(person) == space
      or after.held.any((holder, own) => own == was and after.parked.get(holder) == was)
  })
}

fn sends_to_open_spaces(before: Day, after: Day) -> Bool {
  after.parked.all((person, space) => after.open.has(space) or before.parked.get(person) == space)
}

fn empties_closed_spaces_first(before: Day, after: Day) -> Bool {
  after.parked.all((_, space) => after.open.has(space))
    or after.parked.all((person, _) => before.parked.has(person) or after.held.has(person))
}

fn respects_line(before: Day, after: Day, may_leave: fn(Str) -> Bool) -> Bool {
  keeps_turns(before, after, may_leave)
    and joins_at_the_back(before, after)
    and serves_in_order(before, after)
}

fn keeps_turns(before: Day, after: Day, may_leave: fn(Str) -> Bool) -> Bool {
  before.needs.all((person, need) => {
    is_former_holder = not need.is_borrower and not after.held.has(person)
    is_former_holder or has_same_turn(before, after, person) or may_leave(person)
  })
}

// A borrower's turn becomes a holder's if they're served as one.
fn has_same_turn(before: Day, after: Day, person: Str) -> Bool {
  (some(was), some(need)) = (before.needs.get(person), after.needs.get(person)) else return false
  if need == was { return true }
  is_served = after.parked.has(person) and not before.parked.has(person)
  is_served and after.held.has(person) and need.turn == was.turn and not need.is_borrower
}

// A new turn is later than all the old ones, and is a borrower's unless its owner holds a space.
fn joins_at_the_back(before: Day, after: Day) -> Bool {
  after.needs.all((person, need) => {
    if has_same_turn(before, after, person) { return true }
    need.is_borrower != after.held.has(person)
      and before.needs.all((_, earlier) => earlier.turn < need.turn)
  })
}

fn serves_in_order(before: Day, after: Day) -> Bool {
  var served = List<(Bool, Int)>(), waiting = List<(Bool, Int)>()
  for person, need in after.needs {
    place = (not after.held.has(person), need.turn)
    if not after.parked.has(person) {
      waiting.push(place)
    } else if not before.parked.has(person) {
      served.push(place)
    }
  }

  first_waiting = waiting.min() else return true
  taken = Set.of(after.parked.values())
  served.all(place => place <= first_waiting) and after.open.all(space => taken.has(space))
}

fn has_same_spaces(a: Day, b: Day) -> Bool { a.open == b.open and a.held == b.held }

// Each holder is in their own space, and nobody else has asked for one.
fn has_no_plans(day: Day) -> Bool {
  day.parked == day.held
    and day.needs.all((person, need) => day.held.has(person) and not need.is_borrower)
}
