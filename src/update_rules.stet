// The store's rules about who has to get an update, and where it's kept.
import time { Date }
import server/saved_state { Tx }
import ./calendar { days_after }
import ./day_rules { all_changed_days }
import ./state { State }

pub fn guard_updates(before: State, after: State, edit tx: Tx) {
  tx.guard_rule("whoever is served or moved is told", tells_whoever_moves(before, after))

  today = before.calendar.today(tx.now)
  tx.guard_rule(
    "whoever joins the line from standby is told",
    tells_whoever_joins(before, after, today),
  )

  // A list of updates is found by its key, and opened by its owner.
  is_theirs = after.updates.all_changes(before.updates, ((person, _), _, update) => {
    update is none or update?.owner == person
  })

  kept_owners = tx.keeps_rule("an update is filed under its owner", is_theirs)
  proved require kept_owners
}

// Someone who has only just asked gets their answer on the screen.
fn tells_whoever_moves(before: State, after: State) -> Bool {
  all_changed_days(before, after, (_, was, now) => {
    now.parked.all((person, space) => {
      was.parked.get(person) == space or not was.needs.has(person) or is_told(before, after, person)
    })
  })
}

fn tells_whoever_joins(before: State, after: State, today: Date) -> Bool {
  after.standbys.all_changes(before.standbys, (date, _, _) => {
    if date < today or date > days_after(today, 1) { return true }
    day = after.day(date)
    joiners = before.on_standby(date).filter(person => day.needs.has(person))
    joiners.all(person => is_told(before, after, person))
  })
}

fn is_told(before: State, after: State, person: Str) -> Bool {
  after.updates.count_under(person) > before.updates.count_under(person)
}
