// Makes changes to the saved days. Every mutation that affects parking goes through here.
import tasks
import time { Date }
import server/rules
import ./day { Change, Day, Status }
import ./standby
import ./state { database, State }
import ./weekly_share

// The earlier days use the share first.
pub fn request(edit db: State, person: Str, dates: [Date], today: Date) {
  catch_up(edit db, today)
  for date in dates.sorted() { request_day(edit db, person, date, today) }
}

fn request_day(edit db: State, person: Str, date: Date, today: Date) {
  spec is_beyond = weekly_share.must_stand_by(old db, person, date, today)

  // Beyond the share they go on standby, and no day's plan changes. Any other request is granted.
  claim (db.standbys.row(date) is some(people) and people.has(person)) == is_beyond
  claim if is_beyond {
    identical(db.days, old db.days)
  } else {
    db.days.row(date) is some(day) and day.needs.has(person)
  }

  if weekly_share.is_beyond(db, person, date, today) {
    standby.begin(edit db, person, date)
  } else {
    standby.end(edit db, person, date)
    change_day(edit db, date, :request(person), today)
  }
}

pub fn release(edit db: State, person: Str, dates: [Date], today: Date) {
  catch_up(edit db, today)
  for date in dates {
    standby.end(edit db, person, date)
    change_day(edit db, date, :release(person), today)
  }
}

pub type MoveRefusal = holder | not_booked | already_booked | full | beyond_share

// Gives up one day and books another, or fails with a `MoveRefusal`.
pub fn move(edit db: State, person: Str, from: Date, to: Date, today: Date) {
  catch_up(edit db, today)
  move_day(edit db, person, from, to, today)
}

fn move_day(edit db: State, person: Str, from: Date, to: Date, today: Date) {
  // A move that's refused changes nothing for anyone.
  claim if fails { identical(db, old db) }

  // One that's made is a borrower's, from a day with a space to one without.
  claim if succeeds {
    not (old db.usual_day).held.has(person)
      and plan_on(old db, from).parked.has(person)
      and not plan_on(old db, to).parked.has(person)
  }

  // They're then promised the new day and off its standby, and have no space or turn on the old.
  claim if succeeds {
    plan_on(db, to).is_promised(person)
      and not (db.standbys.row(to) is some(people) and people.has(person))
      and not plan_on(db, from).needs.has(person)
      and not plan_on(db, from).parked.has(person)
  }

  // No other day changes.
  claim identical(db.usual_day, old db.usual_day)
  claim every date: Date {
    (date == from or date == to or identical(db.days.row(date), (old db.days).row(date)))
      and (date == to or identical(db.standbys.row(date), (old db.standbys).row(date)))
  }

  // It costs nobody else a promise.
  claim every date: Date {
    every other: Text {
      if other != person and plan_on(old db, date).is_promised(other) {
        plan_on(db, date).is_promised(other)
      }
    }
  }

  // It's no way around the share.
  claim if succeeds and to.day_number() >= today.day_number() + 2 and db.share is some(share) {
    weekly_share.count_used(db, person, to, today) <= share
  }

  if db.usual_day.held.has(person) { fail MoveRefusal.holder }
  if not db.day(from).parked.has(person) { fail MoveRefusal.not_booked }

  // The booking is tried on a copy, so nothing has been given up if it only gets them in line.
  var new_day = db.day(to)
  if new_day.parked.has(person) { fail MoveRefusal.already_booked }
  new_day.apply(:request(person), has_begun: to <= today)
  if not new_day.is_promised(person) { fail MoveRefusal.full }
  if weekly_share.is_move_beyond(db, person, from, to, today) { fail MoveRefusal.beyond_share }

  change_day(edit db, from, :release(person), today)
  standby.end(edit db, person, to)
  db.days.put(to, new_day)
  proof weekly_share.move_uses_one_day(old db, db, person, from, to, today)
}

spec fn plan_on(db: State, date: Date) -> Day { db.days.row(date) else db.usual_day }

fn change_day(edit db: State, date: Date, change: Change, today: Date) {
  var day = db.day(date)
  day.apply(change, has_begun: date <= today)
  db.days.put(date, day)
}

// Changes a space on every day from today on.
pub fn set_status(edit db: State, space: Str, status: Status, now: Moment) {
  today = db.calendar.today(now)
  change = Change.set_status(space, status)
  catch_up(edit db, today)
  if status is :held(holder) { standby.end_all(edit db, holder) }

  // Today gets a plan of its own first, or it would follow the usual day and move people.
  change_day(edit db, today, change, today)
  change_later_days(edit db, change, today)
  db.usual_day.apply(change, has_begun: false)
}

// Closes the space of someone who has left, and gives up their days and standbys. Their car may be
// there today, so that stays.
pub fn remove_person(edit db: State, person: Str, now: Moment) {
  // This comes first, since giving up a holder's day would lend their space.
  if db.usual_day.held.get(person) is some(space) { set_status(edit db, space, :closed, now) }

  today = db.calendar.today(now)
  catch_up(edit db, today)
  standby.end_all(edit db, person)
  if db.day(today).is_waiting(person) { change_day(edit db, today, :release(person), today) }
  change_later_days(edit db, :release(person), today)
}

fn change_later_days(edit db: State, change: Change, today: Date) {
  for date in db.days.all().after(today).keys() { change_day(edit db, date, change, today) }
}

// ## Joining the line from standby

// Puts everyone who is on standby for today or tomorrow in line, and ends standby for days that are
// over. Every change above begins with this, so none can get in before the task below has run.
pub fn catch_up(edit db: State, today: Date) {
  // Those standbys end, and no others do.
  claim every date: Date {
    identical(
      db.standbys.row(date),
      if date.day_number() <= today.day_number() + 1 { none } else { (old db.standbys).row(date) },
    )
  }

  // Each of them has a space or is in line, unless the day is over.
  claim every date: Date {
    if 0 <= date.day_number() - today.day_number() <= 1 { has_joined(db, old db, date) }
  }

  dates = standby.due_dates(db, today)
  for done, date in dates {
    invariant every other: Date {
      if dates[..done].has(other) {
        db.standbys.row(other) is none
      } else {
        identical(db.standbys.row(other), (old db.standbys).row(other))
      }
    }

    invariant every other in dates[..done] { other < today or has_joined(db, old db, other) }

    if date >= today {
      var day = db.day(date)
      join_line(edit day, standby.joining_order(db, date), has_begun: date == today)
      db.days.put(date, day)
    }

    db.standbys.remove(date)
  }
}

spec fn has_joined(db: State, before: State, date: Date) -> Bool {
  people = before.standbys.row(date) else return true
  every person in people { db.days.row(date) is some(day) and day.needs.has(person) }
}

pub fn join_line(edit day: Day, people: [Text], has_begun: Bool) {
  claim every person in people { day.needs.has(person) }

  // It costs nobody a promise or their turn.
  claim every person, _ in old day.parked {
    if (old day).is_promised(person) { day.is_promised(person) }
  }

  claim every person, need in old day.needs { day.needs.get(person)?.turn == need.turn }

  // They go behind everyone who has already asked.
  claim every person, need in day.needs {
    (old day.needs).has(person) or every _, earlier in old day.needs { earlier.turn < need.turn }
  }

  for person in people { day.apply(:request(person), has_begun) }
}

// Runs until the server stops. It watches the date instead of sleeping until midnight, since a new
// time zone can move that.
pub fn keep_catching_up() {
  while tasks.sleep(5s) is :woke {
    if is_behind(database.state(), Clock.now()) {
      database.change(rules.no_caller(), (db, tx) => catch_up(edit db, db.calendar.today(tx.now)))
    }
  }
}

fn is_behind(db: State, now: Moment) -> Bool {
  db.standbys.size() > 0 and not standby.due_dates(db, db.calendar.today(now)).is_empty()
}
