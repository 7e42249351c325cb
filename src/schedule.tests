// Random steps of lending, booking and managing, and what has to hold after each of them.
import ./calendar { days_after }
import ./events { Event }
import ./fake_store { Caller }
import ./losses
import ./scenes { march }
import ./state { Space }

type Person = ann | bo | cy | xi | yan
type Label = a | b | c
type DaysAhead = Int where 0 <= it <= 2

type Step =
  | request(Person, DaysAhead)
  | release(Person, DaysAhead)
  | assign(Label, Person)
  | unassign(Label)
  | close(Label)
  | leave(Person)
  | midnight

fn taker_of(step: Step) -> Caller {
  match step {
    :request(person, _) | :release(person, _) => :coworker(person.name)
    :leave(person) => :remover_of(person.name)
    else => :manager
  }
}

fn take_step(edit db: State, today: Date, step: Step) {
  now = today.start_of_day()
  match step {
    :request(person, ahead) => request(edit db, person.name, [days_after(today, ahead)], today)
    :release(person, ahead) => release(edit db, person.name, [days_after(today, ahead)], today)
    :assign(space, person) => set_status(edit db, space.name, :held(person.name), now)
    :unassign(space) => set_status(edit db, space.name, :unassigned, now)
    :close(space) => set_status(edit db, space.name, :closed, now)
    :leave(person) => remove_person(edit db, person.name, now)
    :midnight => {}
  }
}

// `after` has only the updates that this step gave.
data Outcome { step: Step, today: Date, before: State, after: State }

// A busy office has lent spaces and lines from the start, so that most steps serve or move someone.
const busy_start: List<Step> = [
  :assign(:a, :ann), :assign(:b, :bo), :assign(:c, :cy),
  :release(:ann, 1), :request(:xi, 1), :request(:yan, 1), :request(:ann, 1),
  :release(:ann, 2), :request(:xi, 2), :release(:bo, 2),
]

fn run_steps(steps: [Step], look_at: fn(Outcome)) {
  var db = State {}, today = march(1)
  for label in Label.all {
    db.spaces.insert(label.name, Space { label: label.name.upper_ascii() })
  }

  for step in steps {
    if step is :midnight { today = days_after(today, 1) }
    before = copy db
    fake_store.change(edit db, taker_of(step), today, draft => take_step(edit draft, today, step))
    look_at(Outcome { step, today, before, after: copy db })
  }
}

// A rule that was too strict would show up here, instead of as an error for some unlucky user.
test "no mix of lending, booking and managing breaks a rule of the store" (steps: List<Step>) {
  run_steps(steps, _ => {})
}

test "whatever came before, a leaver's space is closed and nobody is newly sent to it" (
  steps: List<Step>,
  last_leaver: Person,
) {
  run_steps(busy_start + steps + [:leave(last_leaver)], outcome => {
    :leave(leaver) = outcome.step else return
    space = outcome.before.usual_day.held.get(leaver.name) else return
    for date in outcome.today.through(days_after(outcome.today, 3)) {
      (was, now) = (outcome.before.day(date), outcome.after.day(date))
      expect now.driver_of(space) is none or now.driver_of(space) == was.driver_of(space)
      expect not now.open.has(space)
    }
  })
}

fn lent_days(db: State, person: Str, today: Date) -> Int {
  today.through(days_after(today, 3)).count(date => {
    db.day(date).held.has(person) and not db.day(date).needs.has(person)
  })
}

test "whatever came before, a change of holder forgets just the lent days that were warned of" (
  steps: List<Step>,
) {
  run_steps(busy_start + steps, outcome => {
    Outcome { step, today, before, after } = outcome
    warned_of = match step {
      :assign(space, person) => losses.of_assigning(before, space.name, person.name, today)
      :unassign(space) => losses.of_assigning(before, space.name, none, today)
      else => return
    }

    forgotten = Person.all
      .map(person => lent_days(before, person.name, today) - lent_days(after, person.name, today))
      .filter(count => count != 0)
    expect forgotten == warned_of.filter(loss => loss.kind is :lent_days).map(loss => loss.count)
  })
}

fn label_on(db: State, date: Date, person: Str) -> Text? {
  db.day(date).parked.get(person).map(id => id.upper_ascii())
}

// Where someone would drive to who had only read their updates.
fn follow(events: [Event], date: Date, known: Text?) -> Text? {
  var label = known
  for event in events {
    match event {
      :assigned(space) => label = space
      :served(on, space) | :must_stay(on, space) => if on == date { label = space }
      :moved(on, from, to) => if on == date and label == from { label = to }
      :must_wait(on) | :joined_line(on) => if on == date { label = none }
      :unassigned(_) | :account_reopened | :expected_daily => {}
    }
  }

  label
}

fn expect_informed(outcome: Outcome, person: Person) {
  Outcome { step, today, before, after } = outcome
  events = fake_store.updates_of(after, person.name).flat_map(update => update)
  var has_news = before.usual_day.held.get(person.name) != after.usual_day.held.get(person.name)

  // The last of these days never has a plan of its own.
  for ahead in 0..=3 {
    if step is :request(who, on) | :release(who, on) and who == person and on == ahead { continue }
    date = days_after(today, ahead)
    (was, now) = (label_on(before, date, person.name), label_on(after, date, person.name))
    if was != now { has_news = true }
    if after.day(date).needs.has(person.name) {
      expect follow(events, date, was) == now
    } else if before.day(date).needs.has(person.name) {
      expect events.any(event => event is :unassigned(_))
    }
  }

  expect events.is_empty() != has_news
}

test "whoever follows their updates parks in the right space, and nobody gets one for nothing" (
  steps: List<Step>,
) {
  run_steps(busy_start + steps, outcome => {
    for person in Person.all {
      if outcome.step != :leave(person) { expect_informed(outcome, person) }
    }
  })
}
