// What the scenes share. Each starts on Monday, March 1, 2027, just after 09:00 UTC.
import calls { Edit, Seen }
import test_tabs { BrowserTab, css }
import time { Date }
import server/scenarios {
  Checkpoint, TestClient, anonymous, as_user, becomes_true, checkpoint, last_as_reply, wait,
}
import ./account
import ./events { Event }
import ./office
import ./people
import ./plans
import ./reset
import ./roles { Role }
import ./spaces { Details, Space }
import ./state { Share }
import ./updates

pub fn march(day: Int) -> Date { Date.of(2027, 3, day) else panic("March has no such day") }

pub fn wait_until(day: Int, time: Duration) { wait(march(day).start_of_day() + time - Clock.now()) }

// ## People

// The settings in `play` add an admin, who is `signed_in("admin")`.
pub fn signed_in(name: Str) -> TestClient {
  signing_in = Server.account.sign_in("{name}@example.com", "a-password")
  as_user(name).with_login(anonymous().post_call(signing_in))
}

// Returns someone whom the admin has invited, and their account's id.
pub fn invited(name: Str, role: Role = :coworker) -> (TestClient, Text) {
  (admin, since) = (signed_in("admin"), checkpoint())
  admin.send(Server.people.invite(name, "{name}@example.com", role))
  anonymous().send(Server.reset.set_password(mailed_code(name, since), "a-password"))
  (signed_in(name), id_of(admin, name))
}

pub fn holder(name: Str, label: Str) -> TestClient {
  (client, id) = invited(name)
  add_space(label, holder_id: id)
  client
}

pub fn borrower(name: Str) -> TestClient { invited(name).0 }

pub fn id_of(staff: TestClient, name: Str) -> Text {
  everyone = staff.send(Server.people.list())
  copy (everyone.first_where(it => it.email == "{name}@example.com") else panic("not listed")).id
}

pub fn sign_in_by_form(tab: BrowserTab, name: Str, password: Str) {
  tab.type("Email", "{name}@example.com")
  tab.type("Password", password)
  tab.click("Sign in")
}

// ## What a manager does

pub fn add_space(label: Str, holder_id: Text? = none) {
  _ = signed_in("admin").send(Server.spaces.add(Details { label, holder: holder_id }))
}

pub fn space_called(label: Str) -> Space {
  listed = signed_in("admin").send(Server.spaces.list())
  copy (listed.first_where(it => it.space.details.label == label) else panic("not listed")).space
}

pub fn assign_space(label: Str, holder_id: Text) {
  space = space_called(label)
  change = Edit.of(space.details, Details { ..space.details, holder: holder_id })
  _ = signed_in("admin").send(Server.spaces.update(space.id, change))
}

pub fn close_space(label: Str) {
  signed_in("admin").send(Server.spaces.close(Seen.of(space_called(label))))
}

pub fn labels_open_to_all() -> List<Text> {
  signed_in("admin")
    .send(Server.spaces.list())
    .filter(it => not it.space.is_closed and it.space.details.holder is none)
    .map(it => Text(it.space.details.label))
}

pub fn set_share(share: Share?) {
  admin = signed_in("admin")
  _ = admin.send(Server.office.set_share(Edit.of(admin.send(Server.office.share()), share)))
}

pub fn choose_zone(name: Str) {
  admin = signed_in("admin")
  change = Edit.of(admin.send(Server.office.time_zone()), some(Text(name)))
  agreed_date = admin.send(Server.office.later_date(Text(name)))
  _ = admin.send(Server.office.set_time_zone(change, agreed_date: agreed_date))
}

// ## Days

pub fn request(person: TestClient, days: [Int]) {
  _ = person.send(Server.plans.request(days.map(march)))
}

pub fn release(person: TestClient, days: [Int]) {
  _ = person.send(Server.plans.release(days.map(march)))
}

// Says where someone parks on a day in March, in a word or two.
pub fn parking(person: TestClient, day: Int) -> Text {
  days = person.send(Server.plans.mine(0)).days
  match (days.first_where(it => it.date == march(day)) else panic("it isn't shown")).standing {
    :own(place) | :borrowed(place, _) => place.label
    :waiting(position) => "waiting {position}"
    :standby(_) => "standby"
    :away(_) => "away"
    :unbooked => "none"
  }
}

// Says how much of their share someone has used in the week of a day in March, as in "1 of 2".
pub fn used(person: TestClient, day: Int) -> Text {
  weeks = person.send(Server.plans.mine(0)).weeks
  week = weeks.first_where(it => it.monday == march(day).monday()) else panic("it isn't shown")
  "{week.used} of {week.share}"
}

// Reads the calendar's card for a day in March.
pub fn card(tab: BrowserTab, day: Int) -> Text {
  tab.texts(css(".day:has(time[datetime='{march(day)}']) :is(strong, small)")).join(": ")
}

// ## Updates and mail

// The events of each update, newest first.
pub fn updates_of(person: TestClient) -> List<List<Event>> {
  person.send(Server.updates.list()).map(update => update.events)
}

// What the Updates screen says, newest first.
pub fn sentences(person: TestClient) -> List<Text> {
  person.open_tab("/updates").texts(css("main li p"))
}

pub const is_expected = "You're expected every day, so you must lend any days that you'll be away. Any days that you lent before need lending again."
pub const lost_a1 = "You no longer hold A1. Book the days that you drive. Check your days, since turns in line and standbys may be gone."

// Gives the lines of each mail that come before its link.
pub fn mails_to(name: Str, since: Checkpoint) -> List<Text> {
  since.outgoing_calls("MAIL {name}@example.com").map(sent => {
    sent.body.lines().filter(line => not line.is_blank() and not line.contains("https:")).join(" ")
  })
}

// Returns the code at the end of the link in the newest mail to them.
pub fn mailed_code(name: Str, since: Checkpoint) -> Text {
  to_them: Text = "MAIL {name.lower_ascii()}@example.com"
  expect becomes_true(20s, () => not since.outgoing_calls(to_them).is_empty())
  line = copy last_as_reply(since.outgoing_calls(to_them)).body.lines()[0]
  Text(line.cut('#').1 else line)
}

// ## The Spaces screen, and dialogs

pub fn column(tab: BrowserTab, number: Int) -> List<Text> {
  tab.texts(css("tbody tr > :nth-child({number})"))
}

pub fn add_form(label: Str) -> BrowserTab {
  tab = signed_in("admin").open_tab("/spaces")
  tab.click("Add spaces")
  tab.type("Label", label)
  tab
}

pub fn open_form(label: Str, menu_item: Str) -> BrowserTab {
  tab = signed_in("admin").open_tab("/spaces")
  tab.click("Change {label}")
  tab.click(menu_item)
  tab
}

// An empty name chooses nobody. Either way the list of people closes, which uncovers the buttons.
pub fn choose_holder(tab: BrowserTab, name: Str) {
  tab.type("Holder", name)
  if name == "" {
    tab.press("tab")
  } else {
    tab.click(css("[role=option]", text: "{name} ({name}@example.com)"))
  }
}

// What the open dialog says, apart from its hints.
pub fn warnings(tab: BrowserTab) -> List<Text> { tab.texts(css("dialog p:not(.muted)")) }

pub const goes_to_line = "Someone is waiting, and will get the space at once. If you change your mind, you'll have to wait for another."

pub fn warning_about(label: Str) -> Text {
  "{label} will have no holder, so it will be promised to whoever is in line. This can't be undone."
}
