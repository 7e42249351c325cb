// How the share and standby limit a change, for `State.rules`.
import time { Date }
import ./calendar { days_after }
import ./state { State }
import ./weekly_share

// Today and tomorrow are asked for first, so a later day is within the share if its week now is.
pub fn keeps_to_share(before: State, after: State, today: Date) -> Bool {
  share = after.share else return true
  after.days.all_changes(before.days, (date, saved, changed) => {
    now = changed else return true
    was = saved else before.usual_day
    date <= days_after(today, 1) or now.needs.all((person, _) => {
      was.needs.has(person)
        or now.held.has(person)
        or weekly_share.used_days(after, person, date, today) <= share
    })
  })
}

// Forgetting an old day changes nobody's plans.
pub fn joins_first(before: State, after: State, today: Date) -> Bool {
  has_same_plans = after.days.all_changes(before.days, (_, _, day) => day is none)
    and after.standbys.all_changes(before.standbys, (_, _, _) => false)
  has_same_plans or after.standbys.all().through(days_after(today, 1)).count() == 0
}

// Until a day is tomorrow, those on standby stay in order, and only the user can add themselves.
pub fn keeps_order(
  before: State,
  after: State,
  today: Date,
  user: Str,
  may_leave: fn(Str) -> Bool,
) -> Bool {
  after.standbys.all_changes(before.standbys, (date, _, _) => {
    if date <= days_after(today, 1) { return true }
    now = after.on_standby(date)
    kept = before.on_standby(date).filter(person => {
      not (may_leave(person) or after.usual_day.held.has(person)) or now.has(person)
    })

    now == kept or now == kept + [Text(user)]
  })
}

pub fn tells_whoever_joins(
  before: State,
  after: State,
  today: Date,
  is_told: fn(Str) -> Bool,
) -> Bool {
  after.standbys.all_changes(before.standbys, (date, _, _) => {
    if date < today or date > days_after(today, 1) { return true }
    day = after.day(date)
    before.on_standby(date).all(person => not day.needs.has(person) or is_told(person))
  })
}
