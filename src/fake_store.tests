// Stands in for the store, in tests that take many steps with no server.
import time { Date }
import server/private_rows
import server/saved_state
import ./events { Event }
import ./roles { Role }
import ./state { State }
import ./updates

// Whoever makes a change.
pub type Caller = coworker(Text) | manager | remover_of(Text) | background_task

fn Caller.tx(self, now: Moment) -> saved_state.Tx {
  (user_id, role): (Text, Role) = match self {
    :coworker(person) => (person, :coworker)
    :manager => ("manager", :manager)
    // A fake Tx has no accounts to close, so a leaver stands in for the manager who removes them.
    :remover_of(person) => (person, :manager)
    :background_task => ("", :coworker)
  }

  saved_state.fake_tx(user_id, now, role.rank())
}

// Makes a change as the store would, and expects its rules to pass. Afterwards `db` has only the
// updates that this change gave.
pub fn change(edit db: State, caller: Caller, today: Date, make: fn(edit State)) {
  db.updates.clear()
  before = copy db
  make(edit db)
  var tx = caller.tx(today.start_of_day())
  saved_state.run_rules(before, db, edit tx)
  expect tx.broken_rule is none

  // `run_rules` only recorded them in a copy.
  updates.record(before, edit db, edit tx)
}

// The events of each update that someone has.
pub fn updates_of(db: State, person: Str) -> List<List<Event>> {
  db.updates.all().under(Text(person)).values().map(stored => {
    copy (stored.read(private_rows.read_as(person)) else panic("it's read as its owner")).events
  })
}
