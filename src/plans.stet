// A person's own days: where they park, and whether they need a space.
import calls
import time { Date }
import server/backend { Now, Tx, User }
import ./calendar { days_after, days_ahead }
import ./day { Day, Handover }
import ./schedule { MoveRefusal }
import ./standby
import ./state { State }
import ./weekly_share

pub type Dates = List<Date> where 1 <= it.size <= 100, "Choose from 1 to 100 days."

pub data Place { label: Text, directions: Text }

pub type Standing =
  | own(Place)
  | borrowed(place: Place, lender: Text?)
  | waiting(position: Int)
  | standby(joins_line_on: Date)
  | away(borrower: Text?)
  | unbooked

pub data MyDay {
  key date: Date,
  standing: Standing,
  free_count: Int,
  waiting_count: Int,
  is_next: Bool,          // They'd get the next space that comes free.
  handover: Handover?,    // of the space that they have
  is_beyond_share: Bool,  // Asking for it would put them on standby, or leave them there.
}

// Books these days, or takes them back if the user holds a space. On a day when nothing is free,
// they join the line, and on one beyond their share they go on standby.
export mutation request(edit db: State, edit tx: Tx, dates: Dates) -> List<MyDay> {
  today = db.calendar.today(tx.now)
  check_dates(dates, today)
  schedule.request(edit db, tx.user_id, dates, today)
  my_days(db, tx.user_id, dates, today)
}

// Lends the user's space on these days, or gives up their bookings, turns and standbys.
export mutation release(edit db: State, edit tx: Tx, dates: Dates) -> List<MyDay> {
  today = db.calendar.today(tx.now)
  check_dates(dates, today)
  schedule.release(edit db, tx.user_id, dates, today)
  my_days(db, tx.user_id, dates, today)
}

// Leaves the line or standby. The user's turn may have come since they decided to. They haven't
// agreed to give up a space, so then this is refused.
export mutation leave_line(edit db: State, edit tx: Tx, date: Date) -> MyDay {
  today = db.calendar.today(tx.now)
  schedule.catch_up(edit db, today)
  if db.day(date).parked.has(tx.user_id) {
    fail calls.invalid("Your turn has just come, so you now have a space that day.")
  }

  check_dates([date], today)
  schedule.release(edit db, tx.user_id, [date], today)
  my_day(db, tx.user_id, date, today)
}

// Gives up one day and books another in a single step, and returns the new one.
export mutation move(edit db: State, edit tx: Tx, from: Date, to: Date) -> MyDay {
  today = db.calendar.today(tx.now)
  check_dates([from, to], today)
  schedule.move(edit db, tx.user_id, from, to, today) catch refusal {
    fail calls.invalid(reason_for(refusal))
  }

  my_day(db, tx.user_id, to, today)
}

table reason_for(refusal: MoveRefusal) -> Str {
  :holder         => "You hold a space, so you can't move a day."
  :not_booked     => "You don't have a space on the day that you're moving."
  :already_booked => "You already have a space on the new day."
  :full           => "No space is free on the new day, so nothing has changed."
  :beyond_share   => "The new day is beyond your weekly share, so nothing has changed."
}

fn check_dates(dates: [Date], today: Date) {
  for date in dates {
    if date < today {
      fail calls.invalid("That day is over, so it can't be changed.")
    }

    if date > calendar.last_day(today) {
      fail calls.invalid("You can only plan {days_ahead} days ahead.")
    }
  }
}

pub fn my_days(db: State, person: Str, dates: [Date], today: Date) -> List<MyDay> {
  claim result.size == dates.size
  claim every i, shown in result { shown.date == dates[i] and is_accurate(shown, db, person) }

  dates.map(date => my_day(db, person, date, today))
}

fn my_day(db: State, person: Str, date: Date, today: Date) -> MyDay {
  claim result.date == date and is_accurate(result, db, person)
  claim result.is_beyond_share == weekly_share.must_stand_by(db, person, date, today)

  day = db.day(date)
  MyDay {
    date,
    standing: standing(db, date, day, person),
    free_count: day.free_spaces().size,
    waiting_count: day.line().size,
    is_next: day.is_waiting(person) and day.next_served(has_begun: date <= today) == person,
    is_beyond_share: weekly_share.is_beyond(db, person, date, today),
    handover: handover(db, date, day, person, today),
  }
}

// Standbys that are due join the line before anything is given up, so they count as waiting. Unlike
// `schedule.catch_up`, this doesn't sort them first. They're all borrowers who go to the back, so
// their order decides which of them gets a space, but not whether someone in line does. And only
// someone who has a space already is shown a warning.
fn handover(db: State, date: Date, take day: Day, person: Str, today: Date) -> Handover? {
  has_begun = date <= today
  if standby.is_due(date, today) { schedule.join_line(edit day, db.on_standby(date), has_begun) }
  day.handover(person, has_begun)
}

fn standing(db: State, date: Date, day: Day, person: Str) -> Standing {
  if day.parked.get(person) is some(space) {
    if day.held.get(person) == space { return :own(place(db, space)) }
    return :borrowed(place(db, space), day.holder_of(space).map(id => db.name_of(id)))
  }

  if day.position(person) is some(position) { return :waiting(position) }
  if db.is_on_standby(person, date) { return :standby(days_after(date, -1)) }
  own = day.held.get(person) else return :unbooked
  :away(day.driver_of(own).map(id => db.name_of(id)))
}

// The space or the position that's shown is the one in that day's plan.
spec fn is_accurate(shown: MyDay, db: State, person: Str) -> Bool {
  day = db.days.row(shown.date) else db.usual_day
  is_on_standby = db.standbys.row(shown.date) is some(people) and people.has(person)
  match shown.standing {
    :own(at) | :borrowed(at, _) =>
      day.parked.get(person) is some(space) and db.spaces.row(space)?.label == at.label
    :waiting(position) => day.needs.has(person)
      and not day.parked.has(person)
      and position == day.count_ahead_of(person) + 1
    :standby(_) => is_on_standby and not day.needs.has(person)
    :away(_) => day.held.has(person) and not day.needs.has(person)
    :unbooked => not day.held.has(person) and not day.needs.has(person) and not is_on_standby
  }
}

fn place(db: State, id: Str) -> Place {
  space = db.space(id)
  Place { label: space.label, directions: space.directions }
}

// ## The calendar

// Each page of the calendar has four weeks, and the first begins with this one.
pub type PageNumber = Int where 0 <= it <= 3

const days_per_page = 28

pub data Week { monday: Date, used: Int, share: Int }

// `days` leaves out those of the page that are over, or too far ahead. `weeks` is empty for a
// holder, or if there's no share.
pub data Plans {
  has_spaces: Bool,
  own_space: Place?,
  today: MyDay,
  tomorrow: MyDay,
  days: List<MyDay>,
  weeks: List<Week>,
  last_day: Date,
}

export query mine(user: User, db: State, now: Now, page: PageNumber) -> Plans {
  claim succeeds
    and is_accurate(result.today, db, user.id)
    and is_accurate(result.tomorrow, db, user.id)
    and every shown in result.days { is_accurate(shown, db, user.id) }

  today = db.calendar.today(now)
  last_day = calendar.last_day(today)
  monday = days_after(today.monday(), page * days_per_page)
  dates = monday.through(days_after(monday, days_per_page - 1))
  Plans {
    has_spaces: db.spaces.size() > 0,
    own_space: db.usual_day.held.get(user.id).map(id => place(db, id)),
    today: my_day(db, user.id, today, today),
    tomorrow: my_day(db, user.id, days_after(today, 1), today),
    days: my_days(db, user.id, dates.filter(date => today <= date <= last_day), today),
    weeks: my_weeks(
      db,
      user.id,
      dates.filter(date => date.weekday() == 1 and date <= last_day),
      today,
    ),
    last_day,
  }
}

fn my_weeks(db: State, person: Str, mondays: [Date], today: Date) -> List<Week> {
  share = db.share else return []
  if db.usual_day.held.has(person) { return [] }
  mondays.map(monday => Week {
    monday,
    used: weekly_share.used_days(db, person, monday, today),
    share,
  })
}

// ## Where a day can be moved to

pub data FreeDay { key date: Date, free_count: Int, is_beyond_share: Bool }

// `standing` and `handover` are for the day that's being moved.
pub data MoveOffer { standing: Standing, handover: Handover?, days: List<FreeDay> }

export query move_offer(user: User, db: State, now: Now, from: Date) -> MoveOffer {
  today = db.calendar.today(now)
  dates = today.through(calendar.last_day(today)).filter(date => date != from)
  day = db.day(from)
  MoveOffer {
    standing: standing(db, from, day, user.id),
    handover: handover(db, from, day, user.id, today),
    days: dates.filter_map(date => free_day(db, user.id, from, date, today)),
  }
}

fn free_day(db: State, person: Str, from: Date, date: Date, today: Date) -> FreeDay? {
  day = db.day(date)
  free_count = day.free_spaces().size
  if free_count == 0 or day.parked.has(person) { return none }
  is_beyond_share = weekly_share.is_move_beyond(db, person, from, date, today)
  FreeDay { date, free_count, is_beyond_share }
}
