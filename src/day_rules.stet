// How a saved day may change, for `State.rules`. These read a day's fields and not its methods, so
// that a mistake there isn't repeated here. `may_leave` says whose day this change may give up.
import ./day { Day }

pub fn keeps_promises(before: Day, after: Day, may_leave: fn(Str) -> Bool) -> Bool {
  before.needs.all((person, need) => {
    is_promised = need.is_borrower and before.parked.has(person)
    not is_promised or after.parked.has(person) or has_left(after, person, may_leave)
  })
}

pub fn keeps_holders_parked(before: Day, after: Day, may_leave: fn(Str) -> Bool) -> Bool {
  after.held.all((holder, _) => {
    after.parked.has(holder) or not before.parked.has(holder) or has_left(after, holder, may_leave)
  })
}

// Someone who is put back in line hasn't given up their day, even if the change is their own.
fn has_left(after: Day, person: Str, may_leave: fn(Str) -> Bool) -> Bool {
  not after.needs.has(person) and may_leave(person)
}

// A new holder is expected on every day, without asking.
pub fn asks_only_for(before: Day, after: Day, may_ask: fn(Str) -> Bool) -> Bool {
  after.needs.all((person, _) => {
    if has_same_turn(before, after, person) { return true }
    is_new_holder = after.held.has(person) and not before.held.has(person)
    may_ask(person) or is_new_holder
  }) and after.held.all((holder, _) => before.held.has(holder) or after.needs.has(holder))
}

pub fn moves_nobody(before: Day, after: Day, may_leave: fn(Str) -> Bool) -> Bool {
  before.parked.all((person, space) => match after.parked.get(person) {
    some(new_space) => new_space == space
    none => has_left(after, person, may_leave)
  })
}

pub fn moves_only_for_cause(before: Day, after: Day) -> Bool {
  before.parked.all((person, was) => {
    space = after.parked.get(person) else return true
    space == was
      or not after.open.has(was)
      or after.held.get(person) == space
      or after.held.any((holder, own) => own == was and after.parked.get(holder) == was)
  })
}

pub fn sends_to_open_spaces(before: Day, after: Day) -> Bool {
  after.parked.all((person, space) => after.open.has(space) or before.parked.get(person) == space)
}

pub fn empties_closed_spaces_first(before: Day, after: Day) -> Bool {
  after.parked.all((_, space) => after.open.has(space))
    or after.parked.all((person, _) => before.parked.has(person) or after.held.has(person))
}

// Someone who has only just asked gets their answer on the screen.
pub fn tells_whoever_moves(before: Day, after: Day, is_told: fn(Str) -> Bool) -> Bool {
  after.parked.all((person, space) => {
    before.parked.get(person) == space or not before.needs.has(person) or is_told(person)
  })
}

pub fn respects_line(before: Day, after: Day, may_leave: fn(Str) -> Bool) -> Bool {
  keeps_turns(before, after, may_leave)
    and joins_at_the_back(before, after)
    and serves_in_order(before, after)
}

fn keeps_turns(before: Day, after: Day, may_leave: fn(Str) -> Bool) -> Bool {
  before.needs.all((person, need) => {
    is_former_holder = not need.is_borrower and not after.held.has(person)
    is_former_holder or has_same_turn(before, after, person) or may_leave(person)
  })
}

// A borrower's turn becomes a holder's if they're served as one.
fn has_same_turn(before: Day, after: Day, person: Str) -> Bool {
  (some(was), some(need)) = (before.needs.get(person), after.needs.get(person)) else return false
  if need == was { return true }
  is_served = after.parked.has(person) and not before.parked.has(person)
  is_served and after.held.has(person) and need.turn == was.turn and not need.is_borrower
}

// A new turn is later than all the old ones, and is a borrower's unless its owner holds a space.
fn joins_at_the_back(before: Day, after: Day) -> Bool {
  after.needs.all((person, need) => {
    if has_same_turn(before, after, person) { return true }
    need.is_borrower != after.held.has(person)
      and before.needs.all((_, earlier) => earlier.turn < need.turn)
  })
}

fn serves_in_order(before: Day, after: Day) -> Bool {
  var served = List<(Bool, Int)>(), waiting = List<(Bool, Int)>()
  for person, need in after.needs {
    place = (not after.held.has(person), need.turn)
    if not after.parked.has(person) {
      waiting.push(place)
    } else if not before.parked.has(person) {
      served.push(place)
    }
  }

  first_waiting = waiting.min() else return true
  taken = Set.of(after.parked.values())
  served.all(place => place <= first_waiting) and after.open.all(space => taken.has(space))
}

pub fn has_same_spaces(a: Day, b: Day) -> Bool { a.open == b.open and a.held == b.held }

// Each holder is in their own space, and nobody else has asked for one.
pub fn has_no_plans(day: Day) -> Bool {
  day.parked == day.held
    and day.needs.all((person, need) => day.held.has(person) and not need.is_borrower)
}
