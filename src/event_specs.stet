// The terms that the claims about news are stated in. None of this runs.
part of events

// Someone who is served or moved is sent the date and their new space. If they've just become its
// holder, `tells_new_holders` covers them instead.
spec fn tells(news: [News], person: Str, date: Date, before: Day, after: Day, db: State) -> Bool {
  space = after.parked.get(person) else return true
  is_newly_theirs = after.held.get(person) == space and before.held.get(person) != space
  if before.needs.has(person) and before.parked.get(person) != space and not is_newly_theirs {
    any item in news { item.person == person and is_true(item, date, after, db) }
  }
}

// Someone who has joined the line is sent the date, and their space if they have one. The exception
// is as above.
spec fn tells_newcomer(
  news: [News],
  person: Str,
  date: Date,
  before: Day,
  after: Day,
  db: State,
) -> Bool {
  is_newly_theirs = after.parked.get(person) is some(space)
    and after.held.get(person) == space
    and before.held.get(person) != space
  if after.needs.has(person) and not before.needs.has(person) and not is_newly_theirs {
    any item in news { item.person == person and is_true(item, date, after, db) }
  }
}

// It has this date, and says where they now park or that they're waiting.
spec fn is_true(item: News, date: Date, day: Day, db: State) -> Bool {
  space = day.parked.get(item.person)
  match item.event {
    :served(on, label) | :moved(on, _, label) | :must_stay(on, label) =>
      on == date and space is some(id) and db.spaces.row(id)?.label == label
    :must_wait(on) | :joined_line(on) => on == date and day.needs.has(item.person) and space is none
    :assigned(_) | :unassigned(_) | :account_reopened | :expected_daily => false
  }
}

spec fn tells_new_holders(news: [News], earlier: Day, db: State) -> Bool {
  every person, space in db.usual_day.held {
    if earlier.held.get(person) != space {
      any item in news {
        item.person == person
          and item.event is :assigned(label)
          and db.spaces.row(space)?.label == label
      }
    }
  }
}
