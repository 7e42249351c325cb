// What day it is at the office. A day begins at midnight there.
import time { Date }
import tzdata

pub const days_ahead = 90

// Until a manager chooses a time zone, it's UTC. `earliest` is what the date was when they last
// chose one, which keeps a move to the west from turning it back.
pub data Calendar { time_zone: Text? = none, earliest: Date? = none }

pub fn Calendar.today(self, now: Moment) -> Date {
  zone = tzdata.load(@time_zone else "UTC") else panic("a time zone is checked when it's chosen")
  local = zone.to_local(now).date
  if @earliest is some(earliest) and local < earliest { earliest } else { local }
}

pub fn days_after(date: Date, count: Int) -> Date {
  date.plus_days(count) else panic("today is far from the years 0 and 9999")
}

// The last day that plans can be made for.
pub fn last_day(today: Date) -> Date { days_after(today, days_ahead) }
