// How much of their weekly share a borrower has used. A week runs from Monday to Sunday.
import time { Date }
import ./calendar { days_after }
import ./standby
import ./state { State }

// Whether asking for this day would put them on standby, or leave them there. The share doesn't
// limit a day on which a standby would already be due.
pub fn is_beyond(db: State, person: Str, date: Date, today: Date) -> Bool {
  claim result == must_stand_by(db, person, date, today)

  share = db.share else return false
  not standby.is_due(date, today)
    and not db.usual_day.held.has(person)
    and db.days.read(date, day => day.needs.has(person)) != true
    and used_days(db, person, date, today) >= share
}

// Whether a borrower's share leaves no room for `to`, even once they've given up `from`.
pub fn is_move_beyond(db: State, person: Str, from: Date, to: Date, today: Date) -> Bool {
  claim result
    == (to.day_number() >= today.day_number() + 2
      and db.share is some(limit)
      and count_kept(db, person, from, to, today) >= limit)

  share = db.share else return false
  not standby.is_due(to, today) and used_days(db, person, to, today, apart_from: from) >= share
}

// Counts the days that are used in the week of `date`.
pub fn used_days(db: State, person: Str, date: Date, today: Date, apart_from: Date? = none) -> Int {
  claim if apart_from is some(from) {
    result == count_kept(db, person, from, date, today)
  } else {
    result == count_used(db, person, date, today)
  }

  week_of(date).count(other => other != apart_from and is_used(db, person, other, today))
}

fn is_used(db: State, person: Str, date: Date, today: Date) -> Bool {
  claim result == uses(db, person, date, today)

  db.days.read(date, day => {
    not day.held.has(person)
      and if date < today { day.parked.has(person) } else { day.needs.has(person) }
  }) == true
}

// Counts the days that they've borrowed or been promised in the week of `date`.
pub fn borrowed_days(db: State, person: Str, date: Date) -> Int {
  claim result == count_borrowed(db, person, date)

  week_of(date).count(other => {
    db.days.read(other, day => day.parked.has(person) and not day.held.has(person)) == true
  })
}

fn week_of(date: Date) -> List<Date> { date.monday().through(days_after(date.monday(), 6)) }

// ## The terms that the claims are stated in
// None of this runs. A day with no plan of its own has no borrowers.

pub spec fn must_stand_by(db: State, person: Str, date: Date, today: Date) -> Bool {
  is_borrower = not db.usual_day.held.has(person)
  has_asked = db.days.row(date) is some(day) and day.needs.has(person)
  is_after_tomorrow = date.day_number() >= today.day_number() + 2
  has_used_share = db.share is some(share) and count_used(db, person, date, today) >= share
  is_borrower and not has_asked and is_after_tomorrow and has_used_share
}

pub spec fn count_used(db: State, person: Str, date: Date, today: Date) -> Int {
  monday_to_sunday(date).count(other => uses(db, person, other, today))
}

// The used days in the week of `to`, apart from `from`.
spec fn count_kept(db: State, person: Str, from: Date, to: Date, today: Date) -> Int {
  monday_to_sunday(to).count(other => other != from and uses(db, person, other, today))
}

spec fn uses(db: State, person: Str, date: Date, today: Date) -> Bool {
  db.days.row(date) is some(day)
    and not day.held.has(person)
    and (day.parked.has(person) or (date >= today and day.is_waiting(person)))
}

pub spec fn count_borrowed(db: State, person: Str, date: Date) -> Int {
  monday_to_sunday(date).count(other => {
    db.days.row(other) is some(day) and not day.held.has(person) and day.parked.has(person)
  })
}

spec fn monday_to_sunday(date: Date) -> [Date] {
  monday = date.monday()
  sunday = monday.plus_days(6) else return []
  monday.through(sunday)
}

// A move uses at most one day more than those that are kept.
pub proof fn move_uses_one_day(
  before: State,
  after: State,
  person: Str,
  from: Date,
  to: Date,
  today: Date,
) {
  require not uses(after, person, from, today)
  require every date: Date {
    date == from or date == to or identical(after.days.row(date), before.days.row(date))
  }

  claim count_used(after, person, to, today) <= count_kept(before, person, from, to, today) + 1

  week = monday_to_sunday(to)
  if week.is_empty() { return }
  count_differs_at(
    week,
    to.day_number() - to.monday().day_number(),
    other => uses(after, person, other, today),
    other => other != from and uses(before, person, other, today),
  )
}
