// The whole car park on one day, which every coworker may see.
import time { Date }
import extra/text_order
import server/backend { Now, User }
import ./calendar
import ./day { Day }
import ./state { State }

pub type Use = holder | borrowed | free

pub data Bay {
  key id: Text,
  label: Text,
  directions: Text,
  use: Use,
  driver: Text?,
  holder: Text?,
  is_mine: Bool,
}

pub data Waiter { name: Text, is_holder: Bool, is_me: Bool }

pub data Board {
  date: Date,
  today: Date,
  last_day: Date,
  bays: List<Bay>,
  line: List<Waiter>,
  on_standby: List<Waiter>,
}

// A date that can't be planned, as in an old link, gives the nearest one that can.
export query on_day(user: User, db: State, now: Now, wanted: Date?) -> Board {
  // The line is shown in full, and in its order.
  claim succeeds and is_shown_in_order(result.line, db.day(result.date).line(), db, user.id)

  today = db.calendar.today(now)
  last_day = calendar.last_day(today)
  date = min(max(wanted else today, today), last_day)
  day = db.day(date)
  line = day.line().map(person => waiter(db, day, person, user.id))

  // Standby has no positions, so it goes by name.
  var on_standby = db.on_standby(date).map(person => waiter(db, day, person, user.id))
  text_order.sort_by(edit on_standby, it => it.name)
  Board { date, today, last_day, bays: bays(db, day, user.id), line, on_standby }
}

fn waiter(db: State, day: Day, person: Str, viewer: Str) -> Waiter {
  Waiter { name: db.name_of(person), is_holder: day.held.has(person), is_me: person == viewer }
}

spec fn is_shown_in_order(shown: [Waiter], line: [Text], db: State, viewer: Str) -> Bool {
  shown.size == line.size and every i, person in line {
    shown[i].name == db.name_of(person) and shown[i].is_me == (person == viewer)
  }
}

// A closed space is shown only if someone parks in it.
fn bays(db: State, day: Day, viewer: Str) -> List<Bay> {
  var shown = List<Bay>()
  for (id, space) in db.spaces.all().to_list() {
    (driver, holder) = (day.driver_of(id), day.holder_of(id))
    if driver is none and not day.open.has(id) { continue }
    shown.push(Bay {
      id,
      label: space.label,
      directions: space.directions,
      use: if driver is none { :free } else if driver == holder { :holder } else { :borrowed },
      driver: driver.map(person => db.name_of(person)),
      holder: holder.map(person => db.name_of(person)),
      is_mine: driver == viewer,
    })
  }

  text_order.sort_by(edit shown, bay => bay.label)
  shown
}
