// Ann, Bo and Cy hold the spaces A, B and C. Xi, Yan and Zoe have none.
const holders: List<(Text, Text)> = [("ann", "A"), ("bo", "B"), ("cy", "C")]

pub fn day_after(changes: [Change]) -> Day {
  var day = Day()
  for (holder, space) in holders {
    day.apply(:set_status(space, :held(holder)), has_begun: false)
  }

  for change in changes { day.apply(change, has_begun: false) }
  day
}

// These two do what `Day.apply` never would, so that the store's checks have something to refuse.
pub fn with_need(take day: Day, person: Str, need: Need) -> Day {
  day.next_turn = max(day.next_turn, need.turn + 1)
  day.needs[person] = need
  day
}

pub fn with_driver(take day: Day, person: Str, space: Str) -> Day {
  require day.needs.has(person) and day.driver_of(space) is none

  day.parked[person] = space
  day
}

// Gives a text such as "A=xi B=bo | ann", in which the line follows the bar.
fn summary(day: Day) -> Text {
  places = day.parked.map((person, space) => "{space}={person}").sorted()
  "{places.join(" ")} | {day.line().join(" ")}".trim()
}

test "a holder who comes back gets their space, and its borrower moves to another lent one" {
  day = day_after([:release("ann"), :request("xi"), :release("bo"), :request("ann")])
  expect summary(day) == "A=ann B=xi C=cy |"
}

test "with no other space, the holder goes ahead of the borrowers who are waiting" {
  var day = day_after([:release("ann"), :request("xi"), :request("yan"), :request("ann")])
  expect summary(day) == "A=xi B=bo C=cy | ann yan"
  day.apply(:release("cy"), has_begun: false)
  expect summary(day) == "A=ann B=bo C=xi | yan"
}

test "the first holder to ask is served first, even from the second one's space" {
  lent: List<Change> = [:release("ann"), :release("bo"), :request("xi"), :request("yan")]
  var day = day_after(lent + [:request("bo"), :request("ann")])
  day.apply(:release("xi"), has_begun: false)
  expect summary(day) == "A=yan B=bo C=cy | ann"
}

test "once the day has begun, the holder takes the other space, and then stays in it" {
  var day = day_after([:release("ann"), :request("xi"), :release("bo")])
  day.apply(:request("ann"), has_begun: true)
  expect summary(day) == "A=xi B=ann C=cy |"
  day.apply(:release("xi"), has_begun: true)
  expect summary(day) == "B=ann C=cy |"
}

test "asking twice keeps a turn, and leaving the line loses it" {
  expect day_after([:request("xi"), :request("yan"), :request("xi")]).line() == ["xi", "yan"]
  expect day_after([:request("xi"), :request("yan"), :release("xi"), :request("xi")]).line()
    == ["yan", "xi"]
}

test "a space that has no holder is handed out before a lent one" {
  day = day_after([:release("ann"), :set_status("D", :unassigned), :request("xi")])
  expect summary(day) == "B=bo C=cy D=xi |"
}

test "a reassigned space goes to its new holder, and not to a waiting borrower" {
  day = day_after([:request("xi"), :set_status("A", :held("zoe"))])
  expect summary(day) == "A=zoe B=bo C=cy | xi"
}

test "a borrower who is assigned a space by mistake still has their day when it's taken away" {
  booked: List<Change> = [:release("ann"), :request("xi"), :request("yan")]
  day = day_after(booked + [:set_status("B", :held("xi")), :set_status("B", :held("bo"))])
  expect day.is_promised("xi")
}

test "one who was in line for a day, and still is, has their turn as a borrower back" {
  waiting: List<Change> = [:release("ann"), :request("zoe"), :request("yan"), :request("xi")]
  day = day_after(waiting + [:set_status("A", :held("xi")), :set_status("A", :unassigned)])
  expect day.line() == ["yan", "xi"]
}

test "holders who trade spaces keep their days away" {
  day = day_after([
    :release("ann"), :request("xi"), :request("yan"), :set_status("B", :held("ann")),
  ])
  expect summary(day) == "A=bo B=xi C=cy | yan"
}

test "a closed space's borrower keeps it until another is free, and nobody else gets it" {
  closed: List<Change> = [:release("ann"), :request("xi"), :set_status("A", :closed)]
  expect summary(day_after(closed)) == "A=xi B=bo C=cy |"
  expect summary(day_after(closed + [:release("bo")])) == "B=xi C=cy |"
  expect summary(day_after(closed + [:request("yan"), :release("xi")])) == "B=bo C=cy | yan"
}

test "spaces go to waiting holders, then holders and borrowers in closed spaces, and then the line" {
  var day = day_after([
    :release("ann"), :request("xi"), :release("bo"), :request("yan"), :release("cy"),
    :request("zoe"), :set_status("D", :unassigned), :request("vi"), :request("wu"),
    :set_status("A", :closed), :set_status("B", :closed), :set_status("D", :held("yan")),
    :request("cy"),
  ])
  expect summary(day) == "A=xi B=yan C=zoe D=vi | cy wu"
  for (space, expected) in [
    ("E", "A=xi B=yan C=cy D=vi E=zoe | wu"),
    ("F", "A=xi C=cy D=yan E=zoe F=vi | wu"),
    ("G", "C=cy D=yan E=zoe F=vi G=xi | wu"),
    ("H", "C=cy D=yan E=zoe F=vi G=xi H=wu |"),
  ] {
    day.apply(:set_status(space, :unassigned), has_begun: false)
    expect summary(day) == expected
  }
}
