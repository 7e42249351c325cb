// What a change of holder would cost people, so that the manager can be warned first.
import time { Date }
import ./calendar
import ./state { State }

// Each counts days from today on.
pub type Loss =
  | lent_days(name: Text, count: Int)  // They'd be left with no space, so these are forgotten.
  | turns(name: Text, count: Int)      // The new holder is in line or on standby on these.

// `space` is none for one that's being added.
pub fn of_assigning(db: State, space: Text?, holder: Text?, today: Date) -> List<Loss> {
  // Someone who holds a space keeps their plans, and whoever they replace gets that space.
  if holder is some(person) and db.usual_day.held.has(person) { return [] }

  dates = today.through(calendar.last_day(today))
  var losses = List<Loss>()
  if space is some(id) and db.usual_day.holder_of(id) is some(person) {
    count = dates.count(date => db.days.read(date, day => day.needs.has(person)) == false)
    if count > 0 { losses.push(:lent_days(db.name_of(person), count)) }
  }

  if holder is some(person) {
    count = dates.count(date => {
      db.days.read(date, day => day.is_waiting(person)) == true or db.is_on_standby(person, date)
    })

    if count > 0 { losses.push(:turns(db.name_of(person), count)) }
  }

  losses
}
