// The manager's settings for the whole office.
import calls { Edit }
import time { Date }
import tzdata
import server/backend { Now, Staff }
import ./calendar { Calendar }
import ./state { Share, State }

export query time_zone(_: Staff, db: State) -> Text? { db.calendar.time_zone }

export query time_zones(_: Staff, _db: State) -> List<Text> { tzdata.names() }

// The date in this time zone, if choosing it would end today.
export query later_date(_: Staff, db: State, now: Now, zone: Text?) -> Date? {
  later_date_in(zone, db.calendar, now)
}

fn later_date_in(zone: Text?, current: Calendar, now: Moment) -> Date? {
  if tzdata.load(zone else "") is none { fail calls.invalid("Choose a time zone from the list.") }
  date = Calendar { time_zone: zone }.today(now)
  if date > current.today(now) { date } else { none }
}

// `agreed_date` is the later date that the manager was asked about. Midnight may have passed in the
// chosen zone since their screen looked, and then this is refused.
export mutation set_time_zone(
  _: Staff,
  edit db: State,
  now: Now,
  change: Edit<Text?>,
  agreed_date: Date? = none,
) -> Text? {
  claim db.calendar.today(now) <= (old db.calendar).today(now)
    or db.calendar.today(now) == agreed_date

  chosen = change.over(db.calendar.time_zone)
  if later_date_in(chosen, db.calendar, now) is some(date) and date != agreed_date {
    fail calls.invalid("A new day has begun in that time zone, so it wasn't saved. Try again.")
  }

  // Until there are plans, no day has begun for anyone, so the date may as well go back.
  earliest = if db.days.size() > 0 { some(db.calendar.today(now)) } else { none }
  db.calendar = Calendar { time_zone: chosen, earliest }
  chosen
}

export query share(_: Staff, db: State) -> Share? { db.share }

export mutation set_share(_: Staff, edit db: State, change: Edit<Share?>) -> Share? {
  // No booking, turn or standby changes with it.
  claim identical(db, State { ..old db, share: db.share })

  db.share = change.over(db.share)
  db.share
}
