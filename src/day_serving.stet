// Handing out the free spaces, and moving people between spaces.
part of day

// A holder's own space is best. Next is one that has no holder, since nobody will want it back.
fn Day.best_free_space(self, person: Str) -> Text? {
  claim if result is some(space) {
    @is_free(space)
  } else {
    every space in @open { not @is_free(space) }
  }

  free = @free_spaces()
  held_spaces = Set.of(@held.values())
  free.min_by(space => (@held.get(person) != space, held_spaces.has(space)))
}

// Until the day begins, those in closed spaces go after waiting holders, and before waiting
// borrowers.
fn Day.hand_out_spaces(edit self, has_begun: Bool) {
  claim @only_served(old self) and @served_in_order(old @parked)
  claim @is_settled()
  claim every person, space in old @parked {
    if has_begun or @open.has(space) { @parked.get(person) == space } else { @parked.has(person) }
  }

  claim has_begun or every person, _ in @parked { not @could_leave(person) }
  claim has_begun or @serves_borrowers_last(old @parked)
  claim @left_closed_spaces_in_order(old @parked)

  @serve_line(only_holders: true)
  if not has_begun { @empty_closed_spaces() }
  prove @left_closed_spaces_in_order(old @parked)
  prove has_begun or @is_full() or every _, space in @parked { @open.has(space) }
  @serve_line(only_holders: false)
}

fn Day.serve_line(edit self, only_holders: Bool) {
  claim @only_served(old self) and @served_in_order(old @parked)
  claim every person, space in old @parked { @parked.get(person) == space }
  claim only_holders or @is_settled()
  claim @is_full() or every person, _ in @needs { @parked.has(person) or not @held.has(person) }
  claim if (old self).is_full() { identical(@parked, old @parked) }
  claim if only_holders {
    every person, _ in @parked { (old @parked).has(person) or @held.has(person) }
  }

  loop {
    next = @line().first() else return
    if only_holders and not @held.has(next) { return }
    space = @best_free_space(next) else return
    @parked[next] = space

    // A holder goes first, so they mustn't keep the day as a borrower if they lose their space.
    if @held.has(next) and edit @needs.get(next) is some(need) { need.is_borrower = false }
  }
}

fn Day.empty_closed_spaces(edit self) {
  claim @only_moved(old self)
  claim every person, space in old @parked { not @open.has(space) or @parked.get(person) == space }
  claim every person, _ in @parked { not @could_leave(person) }
  claim if (old self).is_full() { identical(@parked, old @parked) }
  claim every moved, was in old @parked {
    @parked.get(moved) == was
      or every other, theirs in @parked { @open.has(theirs) or not @goes_before(other, moved) }
  }

  loop {
    next = @next_to_leave_closed_space() else return
    @parked[next] = @best_free_space(next) else return
  }
}

fn Day.next_to_leave_closed_space(self) -> Text? {
  drivers = @parked.keys().filter(driver => @is_in_closed_space(driver))
  drivers.min_by(driver => @place(driver))
}

fn Day.is_in_closed_space(self, person: Str) -> Bool {
  @parked.get(person) is some(space) and not @open.has(space)
}

fn Day.return_spaces(edit self) {
  claim @only_moved(old self) and @leaves_closed_spaces_alone(old self)
  claim every holder, _ in @held { @has_space_back(holder) }

  for holder in @held.keys() { @return_space(holder) }
}

// Moves a holder who is parked elsewhere to their own space, and its borrower to where they were.
fn Day.return_space(edit self, holder: Str) {
  claim @only_moved(old self) and @leaves_closed_spaces_alone(old self)
  claim every person: Text {
    if person == holder or (old self).has_space_back(person) { @has_space_back(person) }
  }

  own = @held.get(holder) else return
  other = @parked.get(holder) else return
  if other == own or not @open.has(other) { return }
  if @driver_of(own) is some(borrower) { @parked[borrower] = other }
  @parked[holder] = own
}
