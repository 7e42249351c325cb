// Handing out the free spaces, and moving people between spaces.
part of day

// A holder's own space is best. Next is one that has no holder, since nobody will want it back.
fn Day.best_free_space(self, person: Str) -> Text? {
  claim if result is some(space) {
    @is_free(space)
  } else {
    every space in @open { not @is_free(space) }
  }

  free = @free_spaces()
  held_spaces = Set.of(@held.values())
  free.min_by(space => (@held.get(person) != space, held_spaces.has(space)))
}

// A new holder who was borrowing a closed space is waiting to come back too. They go after the
// holders who have no space at all, and before any borrower.
fn Day.hand_out_spaces(edit self, has_begun: Bool) {
  claim @only_served(old self) and @served_in_order(old @parked)
  claim @is_settled()
  claim every person, space in old @parked {
    if has_begun or @open.has(space) { @parked.get(person) == space } else { @parked.has(person) }
  }

  claim has_begun or every served, _ in @parked {
    (old @parked).has(served) or @held.has(served) or @holders_are_in_open_spaces()
  }

  @serve_line(only_holders: true)
  if not has_begun { @move_holders_to_open_spaces() }
  @serve_line(only_holders: false)
}

fn Day.serve_line(edit self, only_holders: Bool) {
  claim @only_served(old self) and @served_in_order(old @parked)
  claim every person, space in old @parked { @parked.get(person) == space }
  claim only_holders or @is_settled()
  claim if only_holders {
    every person, _ in @parked { (old @parked).has(person) or @held.has(person) }
  }

  loop {
    next = @line().first() else return
    if only_holders and not @held.has(next) { return }
    space = @best_free_space(next) else return
    @parked[next] = space

    // A holder goes first, so they mustn't keep the day as a borrower if they lose their space.
    if @held.has(next) and edit @needs.get(next) is some(need) { need.is_borrower = false }
  }
}

fn Day.move_holders_to_open_spaces(edit self) {
  claim @only_moved(old self)
  claim every person, space in old @parked { not @open.has(space) or @parked.get(person) == space }
  claim every holder, _ in @held { not @could_leave(holder) }

  for holder in @held.keys() { @leave_closed_space(holder) }
}

fn Day.move_drivers(edit self) {
  claim @only_moved(old self)
  claim every holder, _ in @held { @has_space_back(holder) }

  @empty_closed_spaces()
  @return_spaces()
}

fn Day.empty_closed_spaces(edit self) {
  claim @only_moved(old self)

  for driver in @parked.keys() { @leave_closed_space(driver) }
}

fn Day.leave_closed_space(edit self, driver: Str) {
  claim @only_moved(old self)
  claim every person, space in old @parked { not @open.has(space) or @parked.get(person) == space }
  claim every person: Text {
    if person == driver or not (old self).could_leave(person) { not @could_leave(person) }
  }

  space = @parked.get(driver) else return
  if not @open.has(space) and @best_free_space(driver) is some(free) { @parked[driver] = free }
}

fn Day.return_spaces(edit self) {
  claim @only_moved(old self)
  claim every holder, _ in @held { @has_space_back(holder) }

  for holder in @held.keys() { @return_space(holder) }
}

// Moves a holder who is parked elsewhere to their own space, and its borrower to where they were.
fn Day.return_space(edit self, holder: Str) {
  claim @only_moved(old self)
  claim every person: Text {
    if person == holder or (old self).has_space_back(person) { @has_space_back(person) }
  }

  own = @held.get(holder) else return
  other = @parked.get(holder) else return
  if other == own { return }
  if @driver_of(own) is some(borrower) {
    if not @open.has(other) { return }
    @parked[borrower] = other
  }

  @parked[holder] = own
}
