// Who is on standby for the days beyond their weekly share. Standby is kept apart from a day's
// plan, so it holds nobody up.
import time { Date }
import ./calendar { days_after }
import ./state { State }
import ./weekly_share

// A standby is due to join the line once its day is tomorrow or earlier.
pub fn is_due(date: Date, today: Date) -> Bool { date <= days_after(today, 1) }

// Someone who is already on standby keeps their place.
pub fn begin(edit db: State, person: Str, date: Date) {
  if db.is_on_standby(person, date) { return }
  var people = db.on_standby(date)
  people.push(person)
  db.standbys.put(date, people)
}

pub fn end(edit db: State, person: Str, date: Date) {
  if not db.is_on_standby(person, date) { return }
  others = db.on_standby(date).filter(other => other != person)
  if others.is_empty() { db.standbys.remove(date) } else { db.standbys.put(date, others) }
}

pub fn end_all(edit db: State, person: Str) {
  for date in db.standbys.all().keys() { end(edit db, person, date) }
}

// The days that still have a standby that's due, earliest first.
pub fn due_dates(db: State, today: Date) -> List<Date> {
  claim every date: Date {
    result.has(date)
      == (db.standbys.row(date) is not none and date.day_number() <= today.day_number() + 1)
  }

  claim every i in 1..result.size { result[i - 1] < result[i] }

  db.standbys.all().keys().filter(date => is_due(date, today))
}

// The sort is stable, so a tie goes to whoever went on standby first.
pub fn joining_order(db: State, date: Date) -> List<Text> {
  claim is_permutation(result, db.standbys.row(date) else [])
  claim every later in 0..result.size {
    every earlier in 0..later {
      weekly_share.count_borrowed(db, result[earlier], date)
        <= weekly_share.count_borrowed(db, result[later], date)
    }
  }

  db.on_standby(date).sorted_by(person => weekly_share.borrowed_days(db, person, date))
}
