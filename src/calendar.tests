fn moment(text: Str) -> Moment { time.parse(text) else panic("that isn't a time") }

test "a day begins at its first moment, on the nights around a change of the clocks" {
  (name, date, start) = each(
    // The clocks change at 02:00, which gives a day of 23 hours and one of 25.
    ("America/New_York", "2027-03-14", "2027-03-14T05:00:00Z"),
    ("America/New_York", "2027-03-15", "2027-03-15T04:00:00Z"),
    ("America/New_York", "2027-11-07", "2027-11-07T04:00:00Z"),
    ("America/New_York", "2027-11-08", "2027-11-08T05:00:00Z"),
    // Midnight is skipped in March, and comes twice in November.
    ("America/Havana", "2026-03-08", "2026-03-08T05:00:00Z"),
    ("America/Havana", "2027-11-07", "2027-11-07T04:00:00Z"),
    // The clocks go back from midnight to 23:00, so the day begins an hour later.
    ("America/Santiago", "2027-04-04", "2027-04-04T04:00:00Z"),
    // They go forward from 23:00 to midnight, so it begins an hour sooner.
    ("America/Nuuk", "2027-03-28", "2027-03-28T01:00:00Z"),
    // They go back by half an hour.
    ("Australia/Lord_Howe", "2027-04-04", "2027-04-03T13:00:00Z"),
    ("Australia/Lord_Howe", "2027-04-05", "2027-04-04T13:30:00Z"),
  )
  (office, day) = (Calendar { time_zone: name }, Date.parse(date) else panic("that isn't a date"))
  for gap in [1ms, 30m, 1h, 90m, 2h, 3h] {
    expect office.today(moment(start) - gap) == days_after(day, -1)
    expect office.today(moment(start) + gap) == day
  }

  expect office.today(moment(start)) == day
}

// Newfoundland's clocks used to go back from 00:01 to 23:01. If a newer tzdata brings such a rule,
// a day that had begun would become tomorrow again.
test "no zone's clocks turn the date back, or skip a day, from 2027 to 2040" {
  var changes = 0
  for name in tzdata.names() {
    (office, zone) = (Calendar { time_zone: name }, tzdata.load(name) else panic("it's listed"))
    var at = moment("2027-01-01T00:00:00Z")
    while zone.next_change(at) is some(next) and next < moment("2041-01-01T00:00:00Z") {
      earlier = office.today(next - 1ms)
      expect earlier <= office.today(next) <= days_after(earlier, 1)
      at = next
      changes += 1
    }
  }

  expect changes > 1000
}
