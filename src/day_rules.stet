// How a saved day may change, for `State.rules`. These read a day's fields and not its methods, so
// that a mistake there isn't repeated here. `asker` is whoever may be giving the day up.
import ./day { Day }

pub fn keeps_promises(before: Day, after: Day, asker: Str) -> Bool {
  before.needs.all((person, need) => {
    is_promised = need.is_borrower and before.parked.has(person)
    not is_promised or person == asker or after.parked.has(person)
  })
}

pub fn moves_nobody(before: Day, after: Day, asker: Str) -> Bool {
  before.parked.all((person, space) => match after.parked.get(person) {
    some(new_space) => new_space == space
    none => person == asker
  })
}

pub fn respects_line(before: Day, after: Day, asker: Str) -> Bool {
  keeps_turns(before, after, asker) and serves_in_order(before, after)
}

fn keeps_turns(before: Day, after: Day, asker: Str) -> Bool {
  before.needs.all((person, need) => {
    is_former_holder = not need.is_borrower and not after.held.has(person)
    person == asker or is_former_holder or after.needs.get(person) == need
  })
}

fn serves_in_order(before: Day, after: Day) -> Bool {
  var served = List<(Bool, Int)>(), waiting = List<(Bool, Int)>()
  for person, need in after.needs {
    place = (not after.held.has(person), need.turn)
    if not after.parked.has(person) {
      waiting.push(place)
    } else if not before.parked.has(person) {
      served.push(place)
    }
  }

  first_waiting = waiting.min() else return true
  taken = Set.of(after.parked.values())
  served.all(place => place <= first_waiting) and after.open.all(space => taken.has(space))
}
