// The terms that a day's claims are stated in. Only `is_one_each` runs, to check a saved day.
part of day

spec fn is_one_each(spaces: Map<Text, Text>) -> Bool {
  every a, a_space in spaces {
    every b, b_space in spaces { a_space != b_space or a == b }
  }
}

spec fn Day.is_free(self, space: Str) -> Bool {
  @open.has(space) and every _, taken in @parked { taken != space }
}

spec fn Day.is_full(self) -> Bool {
  every space in @open { not @is_free(space) }
}

// Nobody waits while a space is free.
spec fn Day.is_settled(self) -> Bool {
  (every person, _ in @needs { @parked.has(person) }) or @is_full()
}

// Holders go before borrowers, and otherwise whoever asked first does.
spec fn Day.goes_before(self, a: Str, b: Str) -> Bool {
  if @held.has(a) != @held.has(b) { return @held.has(a) }
  @needs.get(a) is some(first) and @needs.get(b) is some(second) and first.turn < second.turn
}

spec fn Day.waiting(self) -> [Text] { @needs.keys().filter(person => not @parked.has(person)) }

pub spec fn Day.count_ahead_of(self, person: Str) -> Int {
  @waiting().count(other => @goes_before(other, person))
}

spec fn Day.served_in_order(self, were_parked: Map<Text, Text>) -> Bool {
  every served, _ in @parked {
    were_parked.has(served)
      or every other, _ in @needs { @parked.has(other) or not @goes_before(other, served) }
  }
}

// Their need is unchanged, except that it's no longer a borrower's once it's served as a holder's.
spec fn Day.has_same_turn(self, before: Day, person: Str) -> Bool {
  (some(was), some(need)) = (before.needs.get(person), @needs.get(person)) else return false
  is_served_as_holder = @held.has(person) and @parked.has(person) and not before.parked.has(person)
  need.turn == was.turn and need.is_borrower == (was.is_borrower and not is_served_as_holder)
}

// All who are waiting are borrowers who asked later.
spec fn Day.passes_nobody(self, person: Str) -> Bool {
  every other, theirs in @needs {
    @parked.has(other)
      or (not @held.has(other) and @needs.get(person) is some(need) and need.turn < theirs.turn)
  }
}

// The spaces, their holders and everyone's turns are as before, and nobody has been sent to a
// closed space.
spec fn Day.only_served(self, before: Day) -> Bool {
  identical(@open, before.open)
    and identical(@held, before.held)
    and @sends_to_open_spaces(before.parked)
    and every person: Text {
      if @needs.has(person) or before.needs.has(person) { @has_same_turn(before, person) }
    }
}

// They're parked in a closed space, though an open one is free.
spec fn Day.could_leave(self, person: Str) -> Bool {
  @parked.get(person) is some(used)
    and not @open.has(used)
    and any space in @open { @is_free(space) }
}

// Whoever was in a closed space still is, and has no new way out of it.
spec fn Day.leaves_closed_spaces_alone(self, before: Day) -> Bool {
  every person, was in before.parked {
    @open.has(was)
      or (@parked.get(person) == was and (before.could_leave(person) or not @could_leave(person)))
  }
}

// No borrower has been served while anyone is in a closed space.
spec fn Day.serves_borrowers_last(self, were_parked: Map<Text, Text>) -> Bool {
  every served, _ in @parked {
    were_parked.has(served) or @held.has(served) or every _, space in @parked { @open.has(space) }
  }
}

spec fn Day.left_closed_spaces_in_order(self, were_parked: Map<Text, Text>) -> Bool {
  every moved, was in were_parked {
    if not @open.has(was) and @parked.get(moved) is some(space) and space != was {
      every other, _ in @needs {
        match @parked.get(other) {
          some(theirs) => @open.has(theirs) or not @goes_before(other, moved)
          none => not @held.has(other)
        }
      }
    }
  }
}

// The same people have spaces as before. None of them has been moved to a closed one, without
// cause, or out of their own.
spec fn Day.only_moved(self, before: Day) -> Bool {
  @only_parking_differs(before)
    and (every person: Text { @parked.has(person) == before.parked.has(person) })
    and @sends_to_open_spaces(before.parked)
    and @moves_only_for_cause(before.parked)
    and (every holder, own in @held {
      if before.parked.get(holder) == own { @parked.get(holder) == own }
    })
    and (if before.is_settled() { @is_settled() })
}

spec fn Day.only_parking_differs(self, before: Day) -> Bool {
  identical(@open, before.open)
    and identical(@held, before.held)
    and identical(@needs, before.needs)
}

spec fn Day.sends_to_open_spaces(self, were_parked: Map<Text, Text>) -> Bool {
  every person, space in @parked { @open.has(space) or were_parked.get(person) == space }
}

spec fn Day.moves_only_for_cause(self, were_parked: Map<Text, Text>) -> Bool {
  every person, was in were_parked {
    if @parked.get(person) is some(space) and space != was {
      not @open.has(was) or @is_taken_back(was) or @held.get(person) == space
    }
  }
}

spec fn Day.is_taken_back(self, space: Str) -> Bool {
  any holder, own in @held { own == space and @parked.get(holder) == space }
}

// A new holder who was borrowing a closed space may have to stay in it.
spec fn Day.has_space_back(self, holder: Str) -> Bool {
  if @parked.get(holder) is some(space) and @open.has(space) and @held.get(holder) is some(own) {
    space == own
  }
}

spec fn Day.holders_are_home(self) -> Bool {
  every holder, own in @held { not @needs.has(holder) or @parked.get(holder) == own }
}

// Whoever held the space now has what its new holder held before, which may be nothing.
spec fn Day.changes_one_space(self, before: Day, space: Str, status: Status) -> Bool {
  traded = if status is :held(holder) { before.held.get(holder) } else { none }
  (every other: Text { other == space or @open.has(other) == before.open.has(other) })
    and every person: Text {
      had = before.held.get(person)
      status == :held(person) or @held.get(person) == if had == space { traded } else { had }
    }
}
