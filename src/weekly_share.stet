// How much of their weekly share a borrower has used. A week runs from Monday to Sunday.
import time { Date }
import ./calendar { days_after }
import ./day { Day }
import ./state { State }

// Whether asking for this day would put them on standby, or leave them there.
pub fn is_beyond(db: State, person: Str, date: Date, today: Date) -> Bool {
  share = db.share else return false
  date > days_after(today, 1)
    and not db.usual_day.held.has(person)
    and db.days.read(date, day => day.needs.has(person)) != true
    and used_days(db, person, date, today) >= share
}

// Counts the days that are used in the week of `date`.
pub fn used_days(db: State, person: Str, date: Date, today: Date) -> Int {
  week_of(date).count(other => {
    db.days.read(other, day => is_used(day, person, is_over: other < today)) == true
  })
}

fn is_used(day: Day, person: Str, is_over: Bool) -> Bool {
  not day.held.has(person) and if is_over { day.parked.has(person) } else { day.needs.has(person) }
}

// Counts the days that they've borrowed or been promised in the week of `date`.
pub fn borrowed_days(db: State, person: Str, date: Date) -> Int {
  week_of(date).count(other => {
    db.days.read(other, day => day.parked.has(person) and not day.held.has(person)) == true
  })
}

fn week_of(date: Date) -> List<Date> { date.monday().through(days_after(date.monday(), 6)) }
