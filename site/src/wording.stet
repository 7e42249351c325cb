// How a person's days are put into words.
import locale
import time { Date }
import ../../src/day { Handover }
import ../../src/plans { MyDay, Standing }

// Gives a text such as "Tue, Mar 2".
pub fn short_date(date: Date) -> Text {
  "{locale.date(date, :short_weekday)}, {locale.date(date, :month_and_day)}"
}

pub fn ordinal(number: Int) -> Text {
  suffix = match number % 10 {
    _ if number % 100 is 11..=13 => "th"
    1 => "st"
    2 => "nd"
    3 => "rd"
    else => "th"
  }

  "{number}{suffix}"
}

expect [1, 2, 3, 4, 11, 13, 21, 112].map(ordinal).join(" ")
  == "1st 2nd 3rd 4th 11th 13th 21st 112th"

pub fn headline(day: MyDay) -> Text {
  match day.standing {
    :own(place) | :borrowed(place, _) => "Park in {place.label}"
    :waiting(position) => "{ordinal(position)} in line"
    :standby(_) => "On standby"
    :away(_) => "You're away"
    :unbooked => "Not booked"
  }
}

pub fn detail(day: MyDay) -> Text {
  match day.standing {
    :own(_) => "Your own space"
    :borrowed(_, some(lender)) => "{lender}'s space"
    :borrowed(_, none) => "Yours for the day"
    :waiting(_) if day.is_next => "You're next for a space"
    :waiting(1) => "Someone in a closed space goes first"
    :waiting(_) => "No space for you yet"
    :standby(date) => "Joins the line on {short_date(date)}"
    :away(some(borrower)) => "Lent to {borrower}"
    :away(none) => "Nobody has booked it"
    :unbooked => availability(day.free_count, day.waiting_count)
  }
}

pub fn availability(free_count: Int, waiting_count: Int) -> Text {
  if free_count > 0 { return "{free_count.with_noun("space", "spaces")} free" }
  if waiting_count > 0 { "Full, {waiting_count} waiting" } else { "Full" }
}

// The class that colors a day.
pub fn tone(day: MyDay) -> Literal {
  match day.standing {
    :own(_) => "is-own"
    :borrowed(_, _) => "is-borrowed"
    :waiting(_) => "is-waiting"
    :standby(_) => "is-standby"
    :away(_) => "is-away"
    :unbooked => if day.free_count > 0 { "is-free" } else { "is-full" }
  }
}

// The warning before a day's space is lent, given up or moved, if that couldn't simply be undone.
pub fn handover_warning(standing: Standing, handover: Handover?) -> Text? {
  :own(place) | :borrowed(place, _) = standing else return none
  no_way_back = "If you change your mind, you'll have to wait for another."
  match try handover {
    :closed => "{place.label} is closed, so nobody will get it, and you can't have it back."
    :to_line => "Someone is waiting, and will get the space at once. {no_way_back}"
    :to_closed_space => "Someone in a closed space will get this one at once. {no_way_back}"
    :stays_free => none
  }
}

pub const lent_days_are_forgotten = "Any days that they've lent will be forgotten."

pub fn moved(from: Date, to: MyDay) -> Text {
  "Moved from {short_date(from)} to {short_date(to.date)}. {headline(to)}."
}

// Says how a change turned out, which may not be what the screen had offered.
pub fn outcome(days: [MyDay]) -> Text {
  if days is [only] { return "{short_date(only.date)}: {headline(only)}." }

  if days.all(day => day.standing is :away(_)) {
    return "Your space is lent on {day_count(days.size)}."
  }

  if days.all(day => day.standing is :unbooked) {
    return "You have nothing booked on those {day_count(days.size)}."
  }

  waiting = days.count(day => day.standing is :waiting(_))
  on_standby = days.count(day => day.standing is :standby(_))
  if on_standby > 0 {
    booked = days.size - waiting - on_standby
    return "You have a space on {day_count(booked)}, are in line on {waiting}, and are on standby for {on_standby}."
  }

  if waiting == 0 { return "You have a space on all {day_count(days.size)}." }
  if waiting == days.size { return "You're in line on all {day_count(days.size)}." }
  "You have a space on {day_count(days.size - waiting)}, and are in line on {waiting}."
}

pub fn day_count(count: Int) -> Text { count.with_noun("day", "days") }
