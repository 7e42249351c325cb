// These tests break each rule in `State.rules` on purpose. The mutations never do, so nothing else
// would notice if a rule were weakened or removed.
import ./day { Change, Need, day_after, with_driver, with_need }
import ./scenes { march }
import ./schedule
import ./standby

// It's just after midnight on March 2. On that day and those around it, Xi has Ann's space, and Yan
// and then Zoe are waiting.
const usual_changes: List<Change> = [
  :release("ann"), :request("xi"), :request("yan"), :request("zoe"),
]

fn sample_state() -> State {
  var sample = State { usual_day: day_after([]) }
  for label in ["A", "B", "C"] { sample.spaces.insert(label, Space { label }) }
  for date in 1..=3 { sample.days.insert(march(date), day_after(usual_changes)) }
  sample
}

// On March 3, Xi still has Ann's space, but Bo's is free and nobody is waiting.
fn with_free_space() -> State {
  var sample = sample_state()
  for person in ["zoe", "yan", "bo"] { change(edit sample, 3, :release(person)) }
  sample
}

// Returns the name of the rule that this edit breaks, or "". The user "manager" has that role.
fn broken_rule(user_id: Str, make_edit: fn(edit State)) -> Text {
  broken_rule_from(sample_state(), user_id, make_edit)
}

fn broken_rule_from(before: State, user_id: Str, make_edit: fn(edit State)) -> Text {
  role: Role = if user_id == "manager" { :manager } else { :coworker }
  var after = copy before, tx = saved_state.fake_tx(user_id, march(2).start_of_day(), role.rank())
  make_edit(edit after)
  rule_broken_by(before, after, edit tx)
}

fn rule_broken_by(before: State, after: State, edit tx: saved_state.Tx) -> Text {
  saved_state.run_rules(before, after, edit tx)
  if tx.broken_rule is some(rule) { "{rule.text()}" } else { "" }
}

test "only a manager can change someone else's profile" {
  profile = Profile { name: "Annie" }
  expect broken_rule(each("ann", "manager"), db => db.profiles.put("ann", profile)) == ""
  expect broken_rule("bo", db => db.profiles.put("ann", profile)).contains("else's profile")
}

test "only a manager can change the spaces or the time zone" {
  expect broken_rule("ann", db => { db.calendar.time_zone = "Europe/Oslo" }).contains("time zone")
  expect broken_rule("ann", db => db.usual_day.apply(:release("bo"), false)).contains("the spaces")
  expect broken_rule("manager", db => relabel(edit db)) == ""
  expect broken_rule("ann", db => relabel(edit db)).contains("change the spaces")
}

test "only a manager can change the share" {
  expect broken_rule("manager", db => { db.share = 2 }) == ""
  expect broken_rule(each("ann", ""), db => { db.share = 2 }).contains("the share")
}

test "a space is never removed" {
  expect broken_rule("manager", db => db.spaces.remove("A")).contains("never removed")
}

test "no space is added beyond the limit, but an office that's over it can go on" {
  (count, rule) = each(
    (999, ""),
    (1000, "no space is added beyond the limit"),
    (3000, "no space is added beyond the limit"),
  )
  var before = sample_state()
  for number in 3..count {
    before.spaces.insert("{number}", Space { label: "{number}" })
  }

  expect broken_rule_from(before, "manager", db => db.spaces.insert("D", Space { label: "D" }))
    == rule
  expect broken_rule_from(before, "manager", db => relabel(edit db)) == ""
}

test "a new label has no control character, but one that was saved with it can stay" {
  odd = Space { label: "A\n2" }
  expect broken_rule("manager", db => db.spaces.put(each("A", "D"), odd)).contains("control")
  var before = sample_state()
  before.spaces.put("A", odd)
  expect broken_rule_from(before, "manager", db => db.spaces.put("A", Space {
    ..odd,
    directions: "Left",
  })) == ""
}

fn relabel(edit db: State) {
  _ = db.spaces.update("A", space => { space.label = "Z9" })
}

fn change(edit db: State, date: Int, made: Change, has_begun: Bool = false) {
  var day = db.day(march(date))
  day.apply(made, has_begun)
  db.days.put(march(date), day)
}

test "a day that's over can only be forgotten, and no other can be" {
  expect broken_rule("", db => db.days.remove(march(1))) == ""
  expect broken_rule("", db => db.days.remove(march(each(2, 3)))).contains("forgotten")
  expect broken_rule("xi", db => change(edit db, 1, :release("xi"))).contains("over")
}

test "a day that has begun doesn't become tomorrow again" {
  expect broken_rule("manager", db => { db.calendar.time_zone = "Europe/Oslo" }) == ""
  expect broken_rule("manager", db => { db.calendar.time_zone = "America/Lima" })
    .contains("tomorrow")
}

test "a borrower keeps a promised day unless they give it up" {
  expect broken_rule("xi", db => change(edit db, 3, :release("xi"))) == ""
  other = each("ann", "manager", "")
  expect broken_rule(other, db => change(edit db, 3, :release("xi"))).contains("promised")
  expect broken_rule(other, db => db.days.put(march(3), day_after([]))).contains("promised")
}

test "a manager gives up someone's day only if their account is closed, and never today's" {
  (is_closed, date, rule) = each(
    (false, 3, "a borrower keeps a promised day unless they give it up"),
    (true, 3, ""),
    (true, 2, "nobody is moved once the day has begun"),
  )
  var tx = saved_state.fake_tx("manager", march(2).start_of_day(), Role.manager.rank())
  id = copy members.add_account(edit tx, "xi@example.com", members.no_password(), database).id
  if is_closed {
    members.disable(edit tx, id, members.allowed_by_app(), database)
  }

  var before = sample_state()
  before.days.put(march(date), day_after([:release("ann"), :request(id)]))
  var after = copy before
  change(edit after, date, :release(id))
  expect rule_broken_by(before, after, edit tx) == rule
}

test "a holder who has a space keeps one unless they lend it" {
  date = each(3, 4)  // March 4 has no plan of its own yet.
  expect broken_rule("bo", db => change(edit db, date, :release("bo"))) == ""
  expect broken_rule(each("yan", "manager", ""), db => change(edit db, date, :release("bo")))
    .contains("a holder who has a space")
}

test "someone's own change can't swap their space for a place in line" {
  expect broken_rule("bo", db => ask_afresh(edit db, "bo")).contains("a holder who has a space")
  expect broken_rule("xi", db => ask_afresh(edit db, "xi")).contains("promised")
}

fn ask_afresh(edit db: State, person: Str) {
  change(edit db, 3, :release(person))
  change(edit db, 3, :request(person))
}

test "nobody books a day for someone else, puts them in line or brings them back" {
  (person, date) = (each("ann", "wu"), each(2, 3))
  expect broken_rule(person, db => change(edit db, date, :request(person))) == ""
  other = each("bo", "manager", "")
  expect broken_rule(other, db => change(edit db, date, :request(person))).contains("own days")
  expect broken_rule("bo", db => {
    change(edit db, 4, :release("bo"))
    change(edit db, 4, :request("wu"))
  }).contains("own days")
}

test "a new holder is expected on every day, and only they can lend one" {
  assigning = Change.set_status("C", :held("wu"))
  expect broken_rule("manager", db => change_every_day(edit db, assigning)) == ""
  expect broken_rule("manager", db => {
    change_every_day(edit db, assigning)
    change(edit db, 3, :release("wu"))
  }).contains("own days")
}

test "nobody books or lends the usual day" {
  plan = each(Change.release("bo"), Change.request("xi"))
  expect broken_rule("manager", db => db.usual_day.apply(plan, false)).contains("usual day")
}

test "nobody is moved once the day has begun" {
  trade = Change.set_status("A", :held("bo"))
  expect broken_rule("manager", db => change_every_day(edit db, trade)) == ""
  expect broken_rule("manager", db => change_every_day(edit db, trade, today_has_begun: false))
    .contains("nobody is moved")
}

fn change_every_day(edit db: State, made: Change, today_has_begun: Bool = true) {
  change(edit db, 2, made, has_begun: today_has_begun)
  change(edit db, 3, made)
  db.usual_day.apply(made, has_begun: false)
}

fn send_to(edit db: State, person: Str, space: Str) {
  db.days.put(march(3), with_driver(db.day(march(3)), person, space))
}

test "a borrower's space changes only if it's wanted back or closed" {
  before = with_free_space()
  expect broken_rule_from(before, "ann", db => change(edit db, 3, :request("ann"))) == ""
  closing = Change.set_status("A", :closed)
  expect broken_rule_from(before, "manager", db => change_every_day(edit db, closing)) == ""
  expect broken_rule_from(before, each("ann", "manager"), db => send_to(edit db, "xi", "B"))
    .contains("wanted back")
}

test "nobody is newly sent to a closed space" {
  var before = sample_state()
  change_every_day(edit before, :set_status("C", :closed))
  expect broken_rule_from(before, "yan", db => send_to(edit db, "yan", "C"))
    .contains("closed space")
}

test "until the day begins, closed spaces are emptied before a borrower is served" {
  var before = sample_state()
  change_every_day(edit before, :set_status("A", :closed))
  (date, has_begun, rule) = each(
    (2, true, ""),
    (3, false, ""),
    (3, true, "closed spaces are emptied before a borrower is served"),
  )
  lending = Change.release("bo")
  expect broken_rule_from(before, "bo", db => change(edit db, date, lending, has_begun)) == rule
}

test "a space is closed when its holder loses their account, and isn't promised on the way" {
  var tx = saved_state.fake_tx("manager", march(2).start_of_day(), Role.manager.rank())
  id = copy members.add_account(edit tx, "di@example.com", members.no_password(), database).id
  var before = sample_state()
  before.profiles.put(id, Profile { name: "Di" })
  change_every_day(edit before, :set_status("C", :held(id)))

  var after = copy before
  is_withdrawn = each(false, true)
  if is_withdrawn {
    after.profiles.remove(id)
  } else {
    members.disable(edit tx, id, members.allowed_by_app(), database)
  }

  (is_opened, is_closed, rule) = each(
    (false, true, ""),
    (true, false, "a space is closed when its holder loses their account"),
    (true, true, "nobody is newly sent to a closed space"),
  )
  if is_opened { change_every_day(edit after, :set_status("C", :unassigned)) }
  if is_closed { change_every_day(edit after, :set_status("C", :closed)) }
  expect rule_broken_by(before, after, edit tx) == rule
}

test "every day from today on has the same spaces and holders" {
  closing = Change.set_status("C", :closed)
  expect broken_rule("manager", db => db.usual_day.apply(closing, false)).contains("same spaces")
  on_one_day =
    each(closing, Change.set_status("C", :unassigned), Change.set_status("D", :unassigned))
  var before = sample_state()
  before.spaces.insert("D", Space { label: "D" })
  expect broken_rule_from(before, "xi", db => change(edit db, 3, on_one_day))
    .contains("same spaces")
}

test "the line is served in order, with holders first" {
  expect broken_rule("bo", db => change(edit db, 3, :release("bo"))) == ""
  expect broken_rule("zoe", db => change(edit db, 3, :release("yan"))).contains("in order")

  // Ann keeps waiting in this day, though Yan has been served since the saved one.
  skipped = day_after(usual_changes + [:release("bo"), :request("ann")])
  expect broken_rule("bo", db => db.days.put(march(3), skipped)).contains("in order")
}

fn put_in_line(edit db: State, person: Str, turn: Int, is_borrower: Bool = true) {
  db.days.put(march(3), with_need(db.day(march(3)), person, Need { turn, is_borrower }))
}

test "nobody else can take a waiting holder out of the line" {
  var before = sample_state()
  change(edit before, 3, :request("ann"))
  expect broken_rule_from(before, "ann", db => change(edit db, 3, :release("ann"))) == ""
  expect broken_rule_from(before, "yan", db => change(edit db, 3, :release("ann")))
    .contains("in order")
}

test "nobody waits while a space is free" {
  expect broken_rule_from(with_free_space(), "wu", db => put_in_line(edit db, "wu", 6))
    .contains("in order")
}

// Yan's turn is 4, and Zoe's is 5.
test "nobody gets an earlier turn than those who are already waiting" {
  person = each("wu", "zoe")
  expect broken_rule(person, db => put_in_line(edit db, person, 6)) == ""
  expect broken_rule(person, db => put_in_line(edit db, person, 0)).contains("in order")
}

test "whoever asks is a borrower if they hold no space, and not otherwise" {
  (person, is_borrower) = each(("wu", true), ("ann", false))
  expect broken_rule(person, db => put_in_line(edit db, person, 6, is_borrower)) == ""
  expect broken_rule(person, db => put_in_line(edit db, person, 6, not is_borrower))
    .contains("in order")
}

test "a new holder's promised day can't be turned into one that they could lose" {
  var before = sample_state()
  change_every_day(edit before, :set_status("A", :held("xi")))
  expect broken_rule_from(before, "manager", db => put_in_line(edit db, "xi", 3)) == ""
  expect broken_rule_from(
    before,
    "manager",
    db => put_in_line(edit db, "xi", 3, is_borrower: false),
  ).contains("in order")
}

// `run_rules` would record the updates first, so this calls their rules alone.
fn needs_an_update(before: State, made: Change) -> Bool {
  var after = copy before, tx = saved_state.fake_tx("", march(2).start_of_day())
  change(edit after, 3, made)
  update_rules.guard_updates(before, after, edit tx)
  tx.broken_rule is not none
}

fn update_for(person: Str) -> Private<Update> {
  Private(person, Update { at: march(2).start_of_day(), events: [] })
}

test "whoever is served or moved is told, and an older update doesn't count" {
  expect needs_an_update(sample_state(), :release("bo"))

  var before = with_free_space()
  before.updates.insert(("xi", "1"), update_for("xi"))
  expect needs_an_update(before, :request("ann"))
  expect not needs_an_update(before, :request(each("bo", "yan")))
}

test "an update is filed under its owner" {
  expect broken_rule("ann", db => db.updates.insert(("xi", "1"), update_for("xi"))) == ""
  expect broken_rule("ann", db => db.updates.insert(("ann", "1"), update_for("xi")))
    .contains("its owner")
}

// ## The share and standby

// Xi has used March 1 to 3. Yan only waited on the first of those, and so has used two days.
test "nobody gets a day after tomorrow beyond their share" {
  var before = sample_state()
  before.share = 3
  expect broken_rule_from(before, "xi", db => change(edit db, 4, :request("xi"))).contains("share")
  expect broken_rule_from(before, "xi", db => change(edit db, 8, :request("xi"))) == ""
  expect broken_rule_from(before, "yan", db => change(edit db, 4, :request("yan"))) == ""
  expect broken_rule_from(before, "yan", db => {
    for date in [4, 5] { change(edit db, date, :request("yan")) }
  }).contains("share")
}

// Wu and then Vi are on standby for this day.
fn with_standbys(take state: State, date: Int) -> State {
  state.standbys.put(march(date), ["wu", "vi"])
  state
}

test "standbys that are due join the line before any plan changes" {
  before = with_standbys(sample_state(), 3)
  date = each(3, 4)
  expect broken_rule_from(
    before,
    "al",
    db => schedule.request(edit db, "al", [march(date)], march(2)),
  ) == ""
  expect broken_rule_from(before, "al", db => change(edit db, date, :request("al"))).contains("due")
  expect broken_rule_from(before, "", db => db.days.remove(march(1))) == ""
  expect broken_rule("al", db => standby.begin(edit db, "al", march(3))).contains("due")
}

test "a standby that's due can't be dropped, passed or put in another order" {
  before = with_standbys(sample_state(), 3)
  (order, rule) = each(
    ("wu vi al", ""),
    ("wu al", "the line is served in order, with holders first"),
    ("al wu vi", "the line is served in order, with holders first"),
    ("vi wu al", "the line is served in order, with holders first"),
  )
  expect broken_rule_from(before, "al", db => {
    for person in order.split(' ') { change(edit db, 3, :request(person)) }
    db.standbys.remove(march(3))
  }) == rule
}

test "a standby that isn't due yet can't be put in line by someone else" {
  expect broken_rule_from(with_standbys(sample_state(), 4), each("", "manager"), db => {
    for person in ["wu", "vi"] { change(edit db, 4, :request(person)) }
    db.standbys.remove(march(4))
  }).contains("own days")
}

test "people begin and end only their own standbys" {
  before = with_standbys(sample_state(), 4)
  (user, people, is_allowed) = each(
    ("wu", "vi", true),
    ("al", "wu vi al", true),
    ("manager", "vi", false),
    ("manager", "wu vi al", false),
    ("al", "wu al vi", false),
    ("vi", "vi wu", false),
  )
  rule = broken_rule_from(before, user, db => {
    db.standbys.put(march(4), people.split(' ').list().map(person => Text(person)))
  })

  expect rule == if is_allowed { "" } else { "people begin and end only their own standbys" }
}

test "whoever joins the line from standby is told" {
  before = with_standbys(sample_state(), 3)
  var after = copy before, tx = saved_state.fake_tx("", march(2).start_of_day())
  schedule.catch_up(edit after, march(2))
  after.updates.insert(("wu", "1"), update_for("wu"))
  tells_both = each(false, true)
  if tells_both { after.updates.insert(("vi", "1"), update_for("vi")) }
  update_rules.guard_updates(before, after, edit tx)
  expect (tx.broken_rule is none) == tells_both
}
