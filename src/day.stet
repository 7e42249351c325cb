// One day's plan: who needs a space, and who parks where. People and spaces are known by their ids.
// Nothing here reads the clock or the store, so each change is told whether the day has begun.
part day_handover
part day_serving
part day_specs

import server/store

// Someone's need for a space. Whoever asked earlier has the lower `turn`. `is_borrower` says that
// they held no space when they asked, nor when they were served. It stays true if they're assigned
// one after that.
pub data Need { turn: Int, is_borrower: Bool }

pub type Status = held(Text) | unassigned | closed

pub type Change =
  | request(person: Text)  // A borrower books the day, or a holder comes back.
  | release(person: Text)  // A holder lends their space, or a borrower gives up the day.
  | set_status(space: Text, status: Status)

// Whoever is in `needs` and not in `parked` is waiting. A holder who is in neither is away.
pub type Day {
  pub readonly open: Set<Text> = Set(),
  pub readonly held: Map<Text, Text> = Map(),  // each holder's own space
  pub readonly needs: Map<Text, Need> = Map(),
  pub readonly parked: Map<Text, Text> = Map(),  // each driver's space
  next_turn: Int = 0,
}
  // No two people are sent to the same space, or hold the same one.
  // allow(slow-guard): a day is only read from the store's own files, and has hundreds of spaces.
  claim is_one_each(@parked) and is_one_each(@held)
  claim every person, _ in @parked { @needs.has(person) }
  claim every _, space in @held { @open.has(space) }
  claim every _, need in @needs { need.turn < @next_turn }
  // No two people have the same turn, so the line has no ties.
  // allow(slow-guard): as above.
  claim every a, first in @needs {
    every b, second in @needs { first.turn != second.turn or a == b }
  }

pub Day is store.Row

pub fn Day.new() -> Day { Day {} }

// ## Changing a day

// This is the only way to change a day, so its claims cover every change.
pub fn Day.apply(edit self, change: Change, has_begun: Bool) {
  // ### Nobody loses their space

  // A borrower who has been promised the day keeps some space, unless they give it up.
  claim every person, _ in old @parked {
    if (old self).is_promised(person) and change != :release(person) { @is_promised(person) }
  }

  // So does a holder who has a space that day, for as long as they hold one.
  claim every person, _ in old @parked {
    if @held.has(person) and change != :release(person) { @parked.has(person) }
  }

  // ### Who may be moved

  // Once the day has begun, nobody is moved.
  claim every person, space in old @parked {
    if has_begun and change != :release(person) { @parked.get(person) == space }
  }

  // Before then, someone is moved only out of a closed space, out of one that its holder has come
  // back to, or into their own.
  claim @moves_only_for_cause(old @parked)

  // Until the day begins, a holder who has been served has their own space back.
  claim has_begun or every holder, _ in @held { @has_space_back(holder) }

  // ### The order of serving

  // Nobody is served ahead of someone who goes before them, or waits while a space is free.
  claim @served_in_order(old @parked)
  claim @is_settled()

  // A promise can't be taken back, so nobody gets one while a holder, or a borrower who asked
  // earlier, is left waiting.
  claim every person, _ in @parked {
    if @is_promised(person) and not (old self).is_promised(person) { @passes_nobody(person) }
  }

  // Until the day begins, no borrower is served while a holder who is coming in lacks their space.
  claim has_begun or every served, _ in @parked {
    (old @parked).has(served) or @held.has(served) or @holders_are_home()
  }

  // ### Closed spaces

  // Nobody is newly sent to a closed space.
  claim @sends_to_open_spaces(old @parked)

  // Until the day begins, nobody is left in one while a space is free or a borrower is served.
  claim has_begun or every person, _ in @parked { not @could_leave(person) }
  claim has_begun or @serves_borrowers_last(old @parked)

  // People leave closed spaces after waiting holders are served, and in the same order as the line.
  claim @left_closed_spaces_in_order(old @parked)

  // ### Asking, and turns

  // A borrower or a holder keeps their turn until they give it up, and a newcomer's is after
  // theirs.
  claim every person, need in old @needs {
    if change != :release(person) and (need.is_borrower or @held.has(person)) {
      @has_same_turn(old self, person)
    }
  }

  claim every person, need in @needs {
    @has_same_turn(old self, person) or every _, earlier in old @needs { earlier.turn < need.turn }
  }

  // Nobody is booked or brought back unless they ask, or have just become a holder.
  claim every person, need in @needs {
    @has_same_turn(old self, person)
      or change == :request(person)
      or (@held.has(person) and not (old @held).has(person) and not need.is_borrower)
  }

  // Whoever asks without holding a space is a borrower, and so has the promise above.
  claim if change is :request(person) and not (old @needs).has(person) {
    @needs.get(person)?.is_borrower == some(not @held.has(person))
  }

  // ### Spaces and their holders

  // A change to one space leaves the others open or closed as they were, and with the same holders
  // unless it's a trade.
  claim if change is :set_status(space, status) { @changes_one_space(old self, space, status) }

  // Lending and borrowing never change who holds a space, or which are open.
  claim change is :set_status(_, _) or (@held == old @held and @open == old @open)

  // A new holder is expected, so their space isn't lent until they lend it.
  claim every holder, _ in @held { (old @held).has(holder) or @needs.has(holder) }

  // So until the day begins, a space that goes to a new holder serves no waiting borrower.
  claim if not has_begun and change is :set_status(space, :held(holder)) {
    (old @held).has(holder) or every driver, theirs in @parked {
      theirs != space or @held.has(driver) or (old @parked).has(driver)
    }
  }

  // ### The change itself is made

  claim match change {
    :request(person) => @needs.has(person)
    :release(person) => not @needs.has(person)
    :set_status(space, :held(holder)) => @held.get(holder) == space
    :set_status(space, :unassigned) => @open.has(space) and every _, own in @held { own != space }
    :set_status(space, :closed) => not @open.has(space)
  }

  match change {
    :request(person) => @add_need(person)
    :release(person) => @remove_need(person)
    :set_status(space, status) => @set_status(space, status, has_begun)
  }

  prove every person, space in @parked { (old @parked).get(person) == space }
  prove every person, was in old @parked {
    @parked.has(person) or not @needs.has(person) or @open.has(was)
  }

  @hand_out_spaces(has_begun)
  prove @left_closed_spaces_in_order(old @parked)
  if not has_begun { @return_spaces() }

  // A borrower is served only once every holder who is coming in has an open space, and by now each
  // of those is in their own.
  prove has_begun or @serves_borrowers_last(old @parked)
  prove every served, _ in @parked {
    (old @parked).has(served)
      or @held.has(served)
      or every holder, _ in @held { not @needs.has(holder) or @parked.has(holder) }
  }
}

fn Day.add_need(edit self, person: Str) {
  if @needs.has(person) { return }
  @needs[person] = Need { turn: @next_turn, is_borrower: not @held.has(person) }
  @next_turn += 1
}

fn Day.remove_need(edit self, person: Str) {
  _ = @parked.swap_remove(person)
  _ = @needs.swap_remove(person)
}

// If the new holder has another space, the two spaces trade holders.
fn Day.set_status(edit self, space: Str, status: Status, has_begun: Bool) {
  if @holder_of(space) is some(previous) {
    if status is :held(holder) and @held.get(holder) is some(traded) {
      @held[previous] = traded
      @held[holder] = space
      return
    }

    @end_holding(previous, has_begun)
  }

  if status is :closed { _ = @open.swap_remove(space) } else { @open.add(space) }
  if status is :held(holder) {
    is_new = not @held.has(holder)
    @held[holder] = space
    if is_new { @add_need(holder) }
  }
}

// A former holder keeps a day that they asked for as a borrower, and one that has begun.
fn Day.end_holding(edit self, holder: Str, has_begun: Bool) {
  _ = @held.swap_remove(holder)
  keeps_day = @needs.get(holder)?.is_borrower == true or (has_begun and @parked.has(holder))
  if not keeps_day { @remove_need(holder) }
}

// ## Reading a day

pub fn Day.is_waiting(self, person: Str) -> Bool { @needs.has(person) and not @parked.has(person) }

pub fn Day.is_promised(self, person: Str) -> Bool {
  @parked.has(person) and @needs.get(person)?.is_borrower == true
}

pub fn Day.driver_of(self, space: Str) -> Text? { person_at(@parked, space) }
pub fn Day.holder_of(self, space: Str) -> Text? { person_at(@held, space) }

fn person_at(spaces: Map<Text, Text>, space: Str) -> Text? {
  claim if result is some(found) {
    spaces.get(found) == space
  } else {
    every _, other in spaces { other != space }
  }

  for person, theirs in spaces {
    if theirs == space { return person }
  }

  none
}

pub fn Day.free_spaces(self) -> List<Text> {
  claim every space in result { @is_free(space) }
  claim if result.is_empty() {
    every space in @open { not @is_free(space) }
  }

  taken = Set.of(@parked.values())
  var free = List<Text>()
  for space in @open {
    if not taken.has(space) { free.push(space) }
  }

  free
}

fn Day.place(self, person: Str) -> (Bool, Int) {
  (not @held.has(person), @needs.get(person)?.turn else 0)
}

// Those who are waiting, in the order that they'll be served.
pub fn Day.line(self) -> List<Text> {
  claim is_permutation(result, @waiting())
  claim every person in result { @is_waiting(person) }
  claim every person, _ in @needs {
    if @is_waiting(person) { result.has(person) and @place(result[0]) <= @place(person) }
  }

  // Each goes before all who follow, so nobody is listed twice.
  claim every later in 0..result.size {
    every earlier in 0..later { @goes_before(result[earlier], result[later]) }
  }

  @needs.keys().filter(person => not @parked.has(person)).sorted_by(person => @place(person))
}

// The number that someone who is waiting is shown. It's 1 if they're next.
pub fn Day.position(self, person: Str) -> Int? {
  claim (result is not none) == (@needs.has(person) and not @parked.has(person))
  claim if result is some(position) { position == @count_ahead_of(person) + 1 }

  line = @line()
  ahead = try line.find(person)
  prove line[..ahead].count(other => @goes_before(other, person)) == ahead
  prove line[ahead..].count(other => @goes_before(other, person)) == 0
  proof count_join(line[..ahead], line[ahead..], other => @goes_before(other, person))
  prove line.count(other => @goes_before(other, person)) == ahead
  ahead + 1
}
