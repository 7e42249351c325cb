// The last 30 days: how the spaces were used, and forgetting whatever is older.
import time { Date }
import server/backend { Now, Staff, Tx }
import ./calendar { days_after }
import ./state { State }

const days_kept = 30

// Each counts one person or space on one day.
pub data Usage { borrowed: Int = 0, turned_away: Int = 0, lent_unused: Int = 0 }

export query usage(_: Staff, db: State, now: Now) -> Usage {
  usage_before(db, db.calendar.today(now))
}

fn usage_before(db: State, today: Date) -> Usage {
  var total = Usage {}
  for row in db.days.all().from(days_after(today, -days_kept)).before(today) {
    day = row.value()
    total.borrowed += day.parked.count((person, space) => day.held.get(person) != space)
    total.turned_away += day.line().size
    total.lent_unused += day.free_spaces().count(space => {
      day.holder_of(space) is some(holder) and not day.needs.has(holder)
    })
  }

  total
}

// Nobody needs a lasting record of when their coworkers came in.
pub fn forget_old_days(edit db: State, edit tx: Tx) {
  oldest = days_after(db.calendar.today(tx.now), -days_kept)
  for date in db.days.all().before(oldest).keys() { db.days.remove(date) }
  for key in db.updates.all_by(it => it.at).before(tx.now - 24h * days_kept).keys() {
    db.updates.remove(key)
  }
}
