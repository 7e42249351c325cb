// What a change of holder would cost people, so that the manager can be warned first.
import time { Date }
import ./calendar
import ./state { State }

pub type Kind =
  | lent_days  // They'd be left with no space, so these are forgotten.
  | turns      // The new holder is in line or on standby on these days.

// `count` is of days from today on.
pub data Loss { kind: Kind, name: Text, count: Int }

// `space` is none for one that's being added.
pub fn of_assigning(db: State, space: Text?, holder: Text?, today: Date) -> List<Loss> {
  // Someone who holds a space keeps their plans, and whoever they replace gets that space.
  if holder is some(person) and db.usual_day.held.has(person) { return [] }

  dates = today.through(calendar.last_day(today))
  var losses = List<Loss>()
  if space is some(id) and db.usual_day.holder_of(id) is some(person) {
    count = dates.count(date => db.days.read(date, day => day.needs.has(person)) == false)
    if count > 0 {
      losses.push(Loss { kind: :lent_days, name: db.name_of(person), count })
    }
  }

  if holder is some(person) {
    count = dates.count(date => {
      db.days.read(date, day => day.is_waiting(person)) == true or db.is_on_standby(person, date)
    })

    if count > 0 {
      losses.push(Loss { kind: :turns, name: db.name_of(person), count })
    }
  }

  losses
}
