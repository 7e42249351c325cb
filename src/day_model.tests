// A plain model of one day, written from the brief and NOTES.md. It's a row of bays, and a list of
// who has asked.
import ./day { Change, Day, Status, day_after }

pub type Person = ann | bo | cy | xi | yan | zoe
pub type Space = a | b | c | d

fn Space.label(self) -> Text { @name.upper_ascii() }

data Bay { is_open: Bool = true, holder: Text? = none, driver: Text? = none }

type Model {
  bays: List<Bay> = [
    Bay { holder: "ann", driver: "ann" },
    Bay { holder: "bo", driver: "bo" },
    Bay { holder: "cy", driver: "cy" },
    Bay { is_open: false },
  ],
  asked: List<Text> = ["ann", "bo", "cy"],  // everyone who needs a space, earliest first
  borrowers: List<Text> = [],               // those who neither asked nor were served as holders
}

fn bay_number(label: Str) -> Int {
  Space.all.find_where(space => space.label() == label) else panic("there's no such space")
}

fn Model.own_bay(self, person: Str) -> Int? { @bays.find_where(bay => bay.holder == person) }
fn Model.used_bay(self, person: Str) -> Int? { @bays.find_where(bay => bay.driver == person) }

fn Model.line(self) -> List<Text> {
  waiting = @asked.filter(person => @used_bay(person) is none)
  waiting.filter(person => @own_bay(person) is not none)
    + waiting.filter(person => @own_bay(person) is none)
}

fn Model.request(edit self, person: Text) {
  if @asked.has(person) { return }
  @asked.push(person)
  if @own_bay(person) is none { @borrowers.push(person) }
}

fn Model.release(edit self, person: Text) {
  if @used_bay(person) is some(at) { @bays[at].driver = none }
  @asked.retain(other => other != person)
  @borrowers.retain(other => other != person)
}

fn Model.set_status(edit self, at: Int, status: Status, has_begun: Bool) {
  previous = copy @bays[at].holder
  @bays[at].is_open = status is not :closed
  if status is :held(holder) {
    traded = @own_bay(holder)
    @bays[at].holder = holder
    if traded is some(other) { @bays[other].holder = previous } else { @request(holder) }
  } else {
    @bays[at].holder = none
  }

  if previous is some(person) and @own_bay(person) is none and not @borrowers.has(person) {
    if not has_begun or @used_bay(person) is none { @release(person) }
  }
}

// Sends someone to their own bay, or else to one with no holder, or else to any that's free.
fn Model.find_space(edit self, person: Text, tried: [Int]) {
  free = tried.filter(at => @bays[at].is_open and @bays[at].driver is none)
  choices = free.filter(at => @bays[at].holder == person)
    + free.filter(at => @bays[at].holder is none)
    + free
  chosen = choices.first() else return
  if @used_bay(person) is some(at) { @bays[at].driver = none }
  @bays[chosen].driver = person
}

fn Model.return_space(edit self, person: Text) {
  (own, used) = (@own_bay(person) else return, @used_bay(person) else return)
  if not @bays[used].is_open { return }
  @bays[used].driver = copy @bays[own].driver
  @bays[own].driver = person
}

// The rules don't say which of two equally good spaces is used, so `tried` gives their order.
fn Model.apply(edit self, change: Change, has_begun: Bool, tried: [Int]) {
  match change {
    :request(person) => @request(person)
    :release(person) => @release(person)
    :set_status(label, status) => @set_status(bay_number(label), status, has_begun)
  }

  waiting = @line()
  in_closed_bays = @asked.filter(person => {
    not has_begun and @used_bay(person) is some(at) and not @bays[at].is_open
  })

  in_order = waiting.filter(person => @own_bay(person) is not none)
    + in_closed_bays.filter(person => @own_bay(person) is not none)
    + in_closed_bays.filter(person => @own_bay(person) is none)
    + waiting.filter(person => @own_bay(person) is none)
  for person in in_order {
    @find_space(person, tried)
    if waiting.has(person) and @own_bay(person) is not none and @used_bay(person) is not none {
      @borrowers.retain(other => other != person)
    }
  }

  if has_begun { return }
  for person in copy @asked { @return_space(person) }
}

fn expect_agreement(day: Day, model: Model) {
  bays = Space.all.map(space => Bay {
    is_open: day.open.has(space.label()),
    holder: day.holder_of(space.label()),
    driver: day.driver_of(space.label()),
  })

  expect bays == model.bays
  expect day.line() == model.line()
}

pub type Plan = request(Person) | release(Person)

fn Plan.change(self) -> Change {
  match self {
    :request(person) => :request(person.name)
    :release(person) => :release(person.name)
  }
}

test "a day agrees with the model" (in_advance: List<Plan>, on_the_day: List<Plan>) {
  var day = day_after([]), model = Model {}
  for i, plan in in_advance + on_the_day {
    has_begun = i >= in_advance.size
    day.apply(plan.change(), has_begun)
    model.apply(plan.change(), has_begun, tried: [0, 1, 2])
    expect_agreement(day, model)
  }
}

// Assigning a space to someone who holds another is a trade, and opening a closed one reopens it.
pub type Step = plans(Plan, Plan, Plan) | assign(Space, Person) | open_to_all(Space) | close(Space)

pub fn Step.changes(self) -> List<Change> {
  match self {
    :plans(first, second, third) => [first.change(), second.change(), third.change()]
    :assign(space, person) => [:set_status(space.label(), :held(person.name))]
    :open_to_all(space) => [:set_status(space.label(), :unassigned)]
    :close(space) => [:set_status(space.label(), :closed)]
  }
}

test "it still does while spaces are assigned, traded, closed and reopened" (
  in_advance: List<Step>,
  on_the_day: List<Step>,
) {
  var day = day_after([]), model = Model {}
  for i, step in in_advance + on_the_day {
    has_begun = i >= in_advance.size
    for change in step.changes() {
      day.apply(change, has_begun)
      model.apply(change, has_begun, day.open.map(label => bay_number(label)))
      expect_agreement(day, model)
    }
  }
}

// Gives up someone's space on a copy of the day, and sees who has gained by it.
fn expect_true_forecast(before: Day, person: Str, has_begun: Bool) {
  told = before.handover(person, has_begun)
  expect (told is none) == (not before.parked.has(person))
  space = before.parked.get(person) else return
  var after = copy before
  after.apply(:release(person), has_begun)
  gainers = after.parked.keys().filter(other => {
    was = before.parked.get(other) else return true
    not before.open.has(was) and after.parked.get(other) != was
  })

  if not before.open.has(space) {
    expect told == some(:closed) and gainers.is_empty() and after.driver_of(space) is none
  } else if before.next_served(has_begun) is some(next) {
    expect gainers == [next] and after.driver_of(space) is not none
    expect told == some(if before.line().has(next) { :to_line } else { :to_closed_space })
  } else {
    expect told == some(:stays_free) and gainers.is_empty() and after.driver_of(space) is none
  }
}

// Xi and Yan have borrowed A and B, and Zoe is in line, so closing either leaves someone in it.
const crowded: List<Change> = [
  :release("ann"), :request("xi"), :release("bo"), :request("yan"), :request("zoe"),
]

test "whatever came before, a space that's given up goes where the day said that it would" (
  in_advance: List<Step>,
  on_the_day: List<Step>,
) {
  var day = day_after(crowded)
  for i, step in in_advance + on_the_day {
    has_begun = i >= in_advance.size
    for change in step.changes() {
      day.apply(change, has_begun)
      for person in Person.all {
        expect_true_forecast(day, person.name, has_begun)
        expect_true_forecast(day, person.name, has_begun: true)
      }
    }
  }
}
