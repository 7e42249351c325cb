import server/saved_state
import ./calendar { days_after }
import ./roles { Role }
import ./scenes { march }
import ./state { Space }

type Person = ann | bo | cy | xi
type Label = a | b | c
type DaysAhead = Int where 0 <= it <= 2

type Step =
  | request(Person, DaysAhead)
  | release(Person, DaysAhead)
  | assign(Label, Person)
  | unassign(Label)
  | close(Label)
  | midnight

// Returns who took the step.
fn take_step(edit db: State, edit today: Date, step: Step) -> Text {
  now = today.start_of_day()
  match step {
    :request(person, ahead) =>
      change_day(edit db, days_after(today, ahead), :request(person.name), today)
    :release(person, ahead) =>
      change_day(edit db, days_after(today, ahead), :release(person.name), today)
    :assign(space, person) => set_status(edit db, space.name, :held(person.name), now)
    :unassign(space) => set_status(edit db, space.name, :unassigned, now)
    :close(space) => set_status(edit db, space.name, :closed, now)
    :midnight => today = days_after(today, 1)
  }

  if step is :request(person, _) | :release(person, _) { person.name } else { "manager" }
}

// A rule that was too strict would show up here, instead of as an error for some unlucky user.
test "no mix of lending, booking and managing breaks a rule of the store" (steps: List<Step>) {
  var db = State {}, today = march(1)
  for label in Label.all { db.spaces.insert(label.name, Space { label: label.name }) }
  for step in steps {
    before = copy db
    user_id = take_step(edit db, edit today, step)
    role: Role = if user_id == "manager" { :manager } else { :coworker }
    var tx = saved_state.fake_tx(user_id, today.start_of_day(), role.rank())
    saved_state.run_rules(before, db, edit tx)
    expect tx.broken_rule is none
  }
}
