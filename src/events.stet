// Works out what a change means for each person, by comparing the plans before and after it.
part event_specs

import time { Date }
import ./day { Day }
import ./standby
import ./state { State }

// Each text is a space's label, as it was at the time.
pub type Event =
  | served(date: Date, space: Text)
  | moved(date: Date, from: Text, to: Text)
  | assigned(space: Text)
  | unassigned(space: Text)
  | must_wait(date: Date)               // A new holder's space has been promised to someone.
  | must_stay(date: Date, space: Text)  // A new holder can't move to their space yet.
  | account_reopened                    // Closing it gave up their days, turns and space.
  | joined_line(date: Date)             // They were on standby, and no space is free.
  | expected_daily                      // They've become a holder, which a trade doesn't make them.

pub data News { person: Text, event: Event }

pub fn between(before: State, after: State, now: Moment) -> List<News> {
  today = before.calendar.today(now)
  var news = of_holders(before.usual_day, after)
  _ = after.days.all_changes(before.days, (date, _, changed) => {
    day = changed else return true

    // Until a standby is due, someone only gets from it into the line by asking again.
    joining = if standby.is_due(date, today) { before.on_standby(date) } else { [] }
    news.append(of_day(date, before.day(date), day, joining, after))
    true
  })

  news
}

fn of_day(date: Date, before: Day, after: Day, joining: [Text], db: State) -> List<News> {
  claim every person: Text { tells(result, person, date, before, after, db) }
  claim every person in joining { tells_newcomer(result, person, date, before, after, db) }
  claim every item in result { is_true(item, date, after, db) }

  var news = List<News>()
  for person, _ in after.needs {
    invariant every other: Text {
      _rest.has(other) or tells(news, other, date, before, after, db)
    }

    invariant every other in joining {
      _rest.has(other) or tells_newcomer(news, other, date, before, after, db)
    }

    if event_on(date, before, after, person, joining, db) is some(event) {
      news.push(News { person, event })
    }
  }

  news
}

fn of_holders(earlier: Day, db: State) -> List<News> {
  claim tells_new_holders(result, earlier, db)

  // Whoever had no space before is told that they're expected, and someone who trades isn't.
  claim every person: Text {
    result.has(News { person, event: :expected_daily })
      == (db.usual_day.held.has(person) and not earlier.held.has(person))
  }

  var news = List<News>()
  for person, space in earlier.held {
    if not db.usual_day.held.has(person) {
      news.push(News { person, event: :unassigned(db.space(space).label) })
    }
  }

  for person, space in db.usual_day.held {
    if earlier.held.get(person) != space {
      news.push(News { person, event: :assigned(db.space(space).label) })
    }

    if not earlier.held.has(person) { news.push(News { person, event: :expected_daily }) }
  }

  news
}

fn event_on(
  date: Date,
  before: Day,
  after: Day,
  person: Str,
  joining: [Text],
  db: State,
) -> Event? {
  own = after.held.get(person)
  if own is not none and own != before.held.get(person) {
    space = after.parked.get(person) else return :must_wait(date)
    return if own == space { none } else { :must_stay(date, db.space(space).label) }
  }

  if not before.needs.has(person) {
    // Someone who has only just asked gets their answer on the screen.
    if not joining.has(person) { return none }
    if not after.parked.has(person) { return :joined_line(date) }
  }

  space = try after.parked.get(person)
  old_space = before.parked.get(person) else return :served(date, db.space(space).label)
  if old_space == space {
    none
  } else {
    :moved(date, db.space(old_space).label, db.space(space).label)
  }
}

pub fn date_of(event: Event) -> Date? {
  match event {
    :served(date, _)
      | :moved(date, _, _)
      | :must_wait(date)
      | :must_stay(date, _)
      | :joined_line(date) => date
    :assigned(_) | :unassigned(_) | :account_reopened | :expected_daily => none
  }
}
