// These tests break each rule in `State.rules` on purpose. The mutations never do, so nothing else
// would notice if a rule were weakened or removed.

fn sample_state() -> State {
  var sample = State {}
  sample.spaces.insert("A1", Space { label: "A1" })
  sample
}

// Returns the name of the rule that this edit breaks, or "". The user "manager" has that role.
fn broken_rule(user_id: Str, make_edit: fn(edit State)) -> Text {
  before = sample_state()
  role: Role = if user_id == "manager" { :manager } else { :coworker }
  var after = copy before, tx = saved_state.fake_tx(user_id, Moment.epoch(), role.rank())
  make_edit(edit after)
  saved_state.run_rules(before, after, edit tx)
  if tx.broken_rule is some(rule) { "{rule.text()}" } else { "" }
}

test "only a manager can change someone else's profile" {
  profile = Profile { name: "Annie" }
  expect broken_rule(each("ann", "manager"), db => db.profiles.put("ann", profile)) == ""
  expect broken_rule("bo", db => db.profiles.put("ann", profile)).contains("else's profile")
}

test "only a manager can change the spaces" {
  expect broken_rule("manager", db => relabel(edit db)) == ""
  expect broken_rule("ann", db => relabel(edit db)).contains("change the spaces")
}

fn relabel(edit db: State) {
  _ = db.spaces.update("A1", space => { space.label = "Z9" })
}
