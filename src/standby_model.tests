// A plain model of the share, standby and moves, written from their rules in NOTES.md. It leaves
// each day's line to `Day`, which has a model of its own. Days are numbered from 0, a Monday.
import time { Date }
import ./calendar { days_after }
import ./day { Change, Day }
import ./events { Event }
import ./fake_store { Caller }
import ./plans
import ./scenes { march }
import ./schedule
import ./state { Share, Space, State }

const day_count = 21

type Person = ann | xi | yan | zed
type Label = a | b
type DaysAhead = Int where 0 <= it <= 5
type DaysLater = Int where 0 <= it <= 3

type Action =
  | request(Person, DaysAhead, DaysAhead)
  | release(Person, DaysAhead)
  | move(Person, DaysAhead, DaysAhead)
  | assign(Label, Person)
  | close(Label)
  | leave(Person)
  | catch_up  // what the background task does

// The days pass with the server off, so the action is the first to find any standbys that are due.
type Step = set_share(Share?) | now(Action) | later(DaysLater, Action)

type Model {
  today: Int = 2,
  share: Int? = none,
  days: List<Day> = List.filled(day_count, Day()),
  standbys: List<(Text, Int)> = [],  // earliest first
}

fn Model.count_week(self, person: Str, number: Int, counts_waiting: Bool) -> Int {
  var count = 0
  for other, day in @days {
    if other / 7 != number / 7 or day.held.has(person) { continue }
    is_in_line = day.is_waiting(person) and other >= @today
    if day.parked.has(person) or (counts_waiting and is_in_line) { count += 1 }
  }

  count
}

fn Model.means_standby(self, person: Str, number: Int) -> Bool {
  day = @days[number]
  if day.held.has(person) or day.needs.has(person) or number - @today < 2 { return false }
  @share is some(share) and @count_week(person, number, counts_waiting: true) >= share
}

fn Model.apply(edit self, number: Int, change: Change) {
  @days[number].apply(change, has_begun: number == @today)
}

fn Model.request(edit self, person: Text, number: Int) {
  if not @means_standby(person, number) {
    @standbys.retain(it => it != (person, number))
    @apply(number, :request(person))
  } else if not @standbys.has((person, number)) {
    @standbys.push((person, number))
  }
}

fn Model.release(edit self, person: Text, number: Int) {
  @standbys.retain(it => it != (person, number))
  @apply(number, :release(person))
}

// A move gives up the old day and then books the new one, provided that this gets them a space.
fn Model.after_move(self, person: Text, from: Int, to: Int) -> Model? {
  is_theirs = @days[from].parked.has(person) and not @days[from].held.has(person)
  if not is_theirs or @days[to].parked.has(person) { return none }
  var moved = copy self
  moved.release(person, from)
  moved.request(person, to)
  if moved.days[to].parked.has(person) { moved } else { none }
}

// Returns who joined each line.
fn Model.join_lines(edit self) -> List<(Text, Int)> {
  var joined = List<(Text, Int)>()
  @standbys.retain(it => it.1 >= @today)
  for number in [@today, @today + 1] {
    for days_had in 0..7 {
      for (person, wanted) in copy @standbys {
        if wanted == number and @count_week(person, number, counts_waiting: false) == days_had {
          @standbys.retain(it => it != (person, number))
          @apply(number, :request(person))
          joined.push((person, number))
        }
      }
    }
  }

  joined
}

fn Model.apply_from(edit self, first: Int, change: Change) {
  for number in first..day_count { @apply(number, change) }
}

fn Model.act(edit self, action: Action) {
  match action {
    :request(person, one, other) => {
      @request(person.name, @today + min(one, other))
      @request(person.name, @today + max(one, other))
    }
    :release(person, ahead) => @release(person.name, @today + ahead)
    :move(person, from, to) => {
      if @after_move(person.name, @today + from, @today + to) is some(moved) { self = moved }
    }
    :assign(space, person) => {
      @standbys.retain(it => it.0 != person.name)
      @apply_from(@today, :set_status(space.name, :held(person.name)))
    }
    :close(space) => @apply_from(@today, :set_status(space.name, :closed))
    :leave(person) => {
      @standbys.retain(it => it.0 != person.name)
      own = copy @days[@today].held.get(person.name)
      if own is some(space) { @apply_from(@today, :set_status(space, :closed)) }
      has_space_today = @days[@today].parked.has(person.name)
      @apply_from(if has_space_today { @today + 1 } else { @today }, :release(person.name))
    }
    :catch_up => {}
  }
}

fn date_of(number: Int) -> Date { days_after(march(1), number) }

fn taker_of(action: Action) -> Caller {
  match action {
    :request(person, _, _) | :release(person, _) | :move(person, _, _) => :coworker(person.name)
    :leave(person) => :remover_of(person.name)
    :assign(_, _) | :close(_) => :manager
    :catch_up => :background_task
  }
}

fn act(edit state: State, action: Action, today: Date) {
  now = today.start_of_day()
  fake_store.change(edit state, taker_of(action), today, db => match action {
    :request(person, one, other) =>
      schedule.request(edit db, person.name, [one, other].map(it => days_after(today, it)), today)
    :release(person, ahead) =>
      schedule.release(edit db, person.name, [days_after(today, ahead)], today)
    :move(person, from, to) => {
      // The store would undo a refused move. This doesn't, so it has to have done no more than
      // catch up.
      (old_date, new_date) = (days_after(today, from), days_after(today, to))
      schedule.move(edit db, person.name, old_date, new_date, today) catch _ {}
    }
    :assign(space, person) => schedule.set_status(edit db, space.name, :held(person.name), now)
    :close(space) => schedule.set_status(edit db, space.name, :closed, now)
    :leave(person) => schedule.remove_person(edit db, person.name, now)
    :catch_up => schedule.catch_up(edit db, today)
  })
}

fn expect_agreement(db: State, model: Model) {
  today = date_of(model.today)
  expect db.standbys.all().values().sum(people => people.size) == model.standbys.size
  for number in model.today..=model.today + 5 {
    (date, day) = (date_of(number), model.days[number])
    expect db.day(date).parked == day.parked and db.day(date).line() == day.line()
    expect db.on_standby(date) == model.standbys.filter(it => it.1 == number).map(it => it.0)
    for person in Person.all {
      shown = copy plans.my_days(db, person.name, [date], today)[0]
      expect shown.is_beyond_share == model.means_standby(person.name, number)
      expect (shown.standing is :standby(_)) == model.standbys.has((person.name, number))
    }
  }
}

// The update says how the whole change left them. A new holder's is about their own space.
fn expect_told(db: State, person: Str, date: Date) {
  day = db.day(date)
  if not day.needs.has(person) { return }
  [events] = fake_store.updates_of(db, person) else panic("they get one update")
  expected: Event = if day.parked.get(person) is some(space) {
    :served(date, space)
  } else {
    :joined_line(date)
  }

  expect events.has(expected) or events.any(event => event is :assigned(_))
}

// It's Wednesday. Ann has lent most of the coming days, and everyone else wants them.
const busy_start: List<Step> = [
  :set_share(1), :now(:assign(:a, :ann)),
  :now(:release(:ann, 0)), :now(:release(:ann, 2)), :now(:release(:ann, 3)),
  :now(:release(:ann, 5)),
  :now(:request(:xi, 0, 2)), :now(:request(:zed, 3, 0)), :now(:request(:yan, 1, 2)),
  :now(:request(:xi, 3, 4)), :now(:request(:zed, 2, 4)), :now(:request(:yan, 3, 5)),
]

test "the share and standby agree with the model, whichever change finds a standby due" (
  steps: List<Step>,
  last: (DaysLater, Action),
) {
  _ = run_both(busy_start + steps + [:later(last.0, last.1)])
}

// Few random moves are of a day that's booked, so this tries every move from where the steps end.
test "every move agrees with the model, and the mover gets no update for it" (
  steps: List<Step>,
  share: Share?,
  days_later: DaysLater,
) {
  var (db, model) = run_both(busy_start + steps + [:set_share(share)])
  if model.today + days_later + 5 < day_count { model.today += days_later }
  joined = model.join_lines()
  for person in Person.all {
    for from in 0..=5 {
      if not model.days[model.today + from].needs.has(person.name) { continue }
      for to in 0..=5 {
        var moved = copy db, expected = copy model
        expected.act(:move(person, from, to))
        act(edit moved, :move(person, from, to), date_of(model.today))
        expect_agreement(moved, expected)
        has_joined = joined.any(it => it.0 == person.name)
        expect has_joined or moved.updates.count_under(person.name) == 0
      }
    }
  }
}

// `plans.handover` puts them in line in another order than `schedule.catch_up` does.
test "whoever has a space is warned of the same thing before and after standbys join the line" (
  steps: List<Step>,
  days_later: DaysLater,
) {
  (db, model) = run_both(busy_start + steps)
  today = date_of(model.today + days_later)
  var caught_up = copy db
  act(edit caught_up, :catch_up, today)
  for date in today.through(days_after(today, 2)) {
    for person, _ in db.day(date).parked {
      expect plans.my_days(db, person, [date], today)[0].handover
        == plans.my_days(caught_up, person, [date], today)[0].handover
    }
  }
}

fn run_both(steps: [Step]) -> (State, Model) {
  var db = State {}, model = Model {}
  for label in Label.all { db.spaces.insert(label.name, Space { label: label.name }) }
  for step in steps {
    (days_later, action): (Int, Action) = match step {
      :now(action) => (0, action)
      :later(days, action) => (days, action)
      :set_share(share) => {
        (db.share, model.share) = (share, share)
        continue
      }
    }

    if model.today + days_later + 5 < day_count { model.today += days_later }
    joined = model.join_lines()
    model.act(action)
    act(edit db, action, date_of(model.today))
    expect_agreement(db, model)
    for (person, number) in joined { expect_told(db, person, date_of(number)) }
  }

  (db, model)
}
