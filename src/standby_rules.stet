// The store's rules about the share and standby. They work out for themselves which days are due,
// so that a mistake in standby.stet isn't repeated here.
import time { Date }
import server/saved_state { Tx }
import ./calendar { days_after }
import ./day_rules { all_changed_days }
import ./state { State }
import ./weekly_share

// `guard_days` sees to it that a standby that's due has its turn, ahead of whoever asks next.
pub fn guard_standbys(before: State, after: State, edit tx: Tx) {
  today = before.calendar.today(tx.now)

  tx.guard_rule(
    "nobody gets a day after tomorrow beyond their share",
    keeps_to_share(before, after, today),
  )

  tx.guard_rule(
    "standbys that are due join the line before any plan changes",
    joins_first(before, after, today),
  )

  order_kept =
    keeps_order(before, after, today, tx.user_id, person => day_rules.may_leave(tx, person))
  tx.guard_rule("people begin and end only their own standbys", order_kept)
}

// Today and tomorrow are asked for first, so a later day is within the share if its week now is.
fn keeps_to_share(before: State, after: State, today: Date) -> Bool {
  share = after.share else return true
  all_changed_days(before, after, (date, was, now) => {
    date <= days_after(today, 1) or now.needs.all((person, _) => {
      was.needs.has(person)
        or now.held.has(person)
        or weekly_share.used_days(after, person, date, today) <= share
    })
  })
}

// Forgetting an old day changes nobody's plans.
fn joins_first(before: State, after: State, today: Date) -> Bool {
  has_same_plans = after.days.all_changes(before.days, (_, _, day) => day is none)
    and after.standbys.all_changes(before.standbys, (_, _, _) => false)
  has_same_plans or after.standbys.all().through(days_after(today, 1)).count() == 0
}

// Until a day is tomorrow, those on standby stay in order, and only the user can add themselves.
fn keeps_order(
  before: State,
  after: State,
  today: Date,
  user: Str,
  may_leave: fn(Str) -> Bool,
) -> Bool {
  after.standbys.all_changes(before.standbys, (date, _, _) => {
    if date <= days_after(today, 1) { return true }
    now = after.on_standby(date)
    kept = before.on_standby(date).filter(person => {
      not (may_leave(person) or after.usual_day.held.has(person)) or now.has(person)
    })

    now == kept or now == kept + [Text(user)]
  })
}
