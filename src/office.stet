// The manager's settings for the whole office.
import calls { Edit }
import tzdata
import server/backend { Now, Staff }
import ./calendar { Calendar }
import ./state { State }

export query time_zone(_: Staff, db: State) -> Text? { db.calendar.time_zone }

export query time_zones(_: Staff, _db: State) -> List<Text> { tzdata.names() }

export mutation set_time_zone(_: Staff, edit db: State, now: Now, change: Edit<Text?>) -> Text? {
  chosen = change.over(db.calendar.time_zone)
  if tzdata.load(chosen else "") is none { fail calls.invalid("Choose a time zone from the list.") }

  // Until there are plans, no day has begun for anyone, so the date may as well go back.
  earliest = if db.days.size() > 0 { some(db.calendar.today(now)) } else { none }
  db.calendar = Calendar { time_zone: chosen, earliest }
  chosen
}
