// Who would get a space that's given up, so that people can be told beforehand.
part of day

// What becomes of a space that's given up. Whoever gets it comes from the line or a closed space.
pub type Handover = closed | to_line | to_closed_space | stays_free

// Who gets the next space that comes free, if anyone is after one.
pub fn Day.next_served(self, has_begun: Bool) -> Text? {
  claim if result is some(next) { @is_after_a_space(next, has_begun) }
  claim every other, _ in @needs {
    if @is_after_a_space(other, has_begun) {
      result is some(next) and not @is_served_before(other, next)
    }
  }

  first = @line().first()
  if has_begun or (first is some(person) and @held.has(person)) { return first }
  if @next_to_leave_closed_space() is some(driver) { driver } else { first }
}

// What would become of this person's space if they gave it up. It's none if they have no space.
pub fn Day.handover(self, person: Str, has_begun: Bool) -> Handover? {
  space = try @parked.get(person)
  if not @open.has(space) { return :closed }
  next = @next_served(has_begun) else return :stays_free
  if @parked.has(next) { :to_closed_space } else { :to_line }
}

// Whoever is said to be next is never passed over, and if nobody is, a space that's given up goes
// to nobody.
pub proof fn next_is_served_first(day: Day, giver: Text, has_begun: Bool, after: Day) {
  require identical(day.after_release(giver, has_begun), some(after))

  claim every other, _ in after.parked {
    if after.has_gained(day, other) {
      day.next_served(has_begun) is some(next) and (next == giver or after.has_gained(day, next))
    }
  }

  // Nobody gets a space that's said to be closed.
  claim if day.handover(giver, has_begun) == some(:closed) {
    every _, space in after.parked { day.parked.get(giver) != space }
  }

  prove after.open == day.open and after.held == day.held
  prove not after.needs.has(giver)
  prove after.sends_to_open_spaces(day.parked)
  prove every person, _ in after.needs { after.has_same_turn(day, person) }
  prove every person, _ in day.needs { person == giver or after.needs.has(person) }
  prove after.served_in_order(day.parked) and after.left_closed_spaces_in_order(day.parked)
  prove has_begun or after.serves_borrowers_last(day.parked)
}

// ## The terms that those claims are stated in

// They're waiting, or they're in a closed space and can still be moved.
spec fn Day.is_after_a_space(self, person: Str, has_begun: Bool) -> Bool {
  space = @parked.get(person) else return @needs.has(person)
  not has_begun and not @open.has(space)
}

// Those in closed spaces go after waiting holders, and before waiting borrowers.
spec fn Day.is_served_before(self, a: Str, b: Str) -> Bool {
  if @parked.has(a) == @parked.has(b) { return @goes_before(a, b) }
  if @parked.has(a) { not @held.has(b) } else { @held.has(a) }
}

// They have an open space, and had none or a closed one.
spec fn Day.has_gained(self, before: Day, person: Str) -> Bool {
  @parked.get(person) is some(space)
    and @open.has(space)
    and not (before.parked.get(person) is some(was) and before.open.has(was))
}

// When this runs, it's never none. The optional is for the prover, which knows nothing about a call
// that doesn't return, and reads none as just that. So `some` lets it use the claims of `apply`. A
// spec function couldn't assume that `apply` returns, so this is an ordinary one.
fn Day.after_release(take self, person: Text, has_begun: Bool) -> Day? {
  @apply(:release(person), has_begun)
  self
}
