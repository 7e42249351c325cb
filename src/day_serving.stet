// Handing out the free spaces, and moving people between spaces.
part of day

// A holder's own space is best. Next is one that has no holder, since nobody will want it back.
fn Day.best_free_space(self, person: Str) -> Text? {
  claim if result is some(space) {
    @is_free(space)
  } else {
    every space in @open { not @is_free(space) }
  }

  free = @free_spaces()
  held_spaces = Set.of(@held.values())
  free.min_by(space => (@held.get(person) != space, held_spaces.has(space)))
}

fn Day.serve_line(edit self) {
  claim identical(@open, old @open) and identical(@held, old @held)
  claim every person: Text {
    if @needs.has(person) or (old @needs).has(person) { @has_same_turn(old self, person) }
  }

  claim every person, space in old @parked { @parked.get(person) == space }
  claim @served_in_order(old @parked) and @sends_to_open_spaces(old @parked)
  claim @is_settled()

  loop {
    next = @line().first() else return
    space = @best_free_space(next) else return
    @parked[next] = space

    // A holder goes first, so they mustn't keep the day as a borrower if they lose their space.
    if @held.has(next) and edit @needs.get(next) is some(need) { need.is_borrower = false }
  }
}

fn Day.move_drivers(edit self) {
  claim @only_moved(old self)
  claim every holder, _ in @held { @has_space_back(holder) }

  @empty_closed_spaces()
  @return_spaces()
}

fn Day.empty_closed_spaces(edit self) {
  claim @only_moved(old self)

  for driver in @parked.keys() { @leave_closed_space(driver) }
}

fn Day.leave_closed_space(edit self, driver: Str) {
  claim @only_moved(old self)

  space = @parked.get(driver) else return
  if not @open.has(space) and @best_free_space(driver) is some(free) { @parked[driver] = free }
}

fn Day.return_spaces(edit self) {
  claim @only_moved(old self)
  claim every holder, _ in @held { @has_space_back(holder) }

  for holder in @held.keys() { @return_space(holder) }
}

// Moves a holder who is parked elsewhere to their own space, and its borrower to where they were.
fn Day.return_space(edit self, holder: Str) {
  claim @only_moved(old self)
  claim every person: Text {
    if person == holder or (old self).has_space_back(person) { @has_space_back(person) }
  }

  own = @held.get(holder) else return
  other = @parked.get(holder) else return
  if other == own { return }
  if @driver_of(own) is some(borrower) {
    if not @open.has(other) { return }
    @parked[borrower] = other
  }

  @parked[holder] = own
}
