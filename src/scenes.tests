// What the scenes share. Each starts on Monday, March 1, 2027, just after 09:00 UTC.
import calls { Edit, Seen }
import test_tabs { BrowserTab, css }
import time { Date }
import server/scenarios { TestClient, wait }
import ./account { signed_in }
import ./events { Event }
import ./office
import ./people { invited }
import ./plans
import ./spaces { Details }
import ./state { Share }
import ./updates

pub fn march(day: Int) -> Date { Date.of(2027, 3, day) else panic("March has no such day") }

pub fn holder(name: Str, label: Str) -> TestClient {
  (client, id) = invited(name)
  _ = signed_in("admin").send(Server.spaces.add(Details { label, holder: id }))
  client
}

pub fn borrower(name: Str) -> TestClient { invited(name).0 }

pub fn close_space(label: Str) {
  admin = signed_in("admin")
  listed = admin.send(Server.spaces.list())
  found = listed.first_where(it => it.space.details.label == label) else panic("it isn't listed")
  admin.send(Server.spaces.close(Seen.of(found.space)))
}

pub fn set_share(share: Share?) {
  admin = signed_in("admin")
  _ = admin.send(Server.office.set_share(Edit.of(admin.send(Server.office.share()), share)))
}

pub fn request(person: TestClient, days: [Int]) {
  _ = person.send(Server.plans.request(days.map(march)))
}

pub fn release(person: TestClient, days: [Int]) {
  _ = person.send(Server.plans.release(days.map(march)))
}

// Says where someone parks on a day in March, in a word or two.
pub fn parking(person: TestClient, day: Int) -> Text {
  days = person.send(Server.plans.mine(0)).days
  match (days.first_where(it => it.date == march(day)) else panic("it isn't shown")).standing {
    :own(place) | :borrowed(place, _) => place.label
    :waiting(position) => "waiting {position}"
    :standby(_) => "standby"
    :away(_) => "away"
    :unbooked => "none"
  }
}

// Says how much of their share someone has used in the week of a day in March, as in "1 of 2".
pub fn used(person: TestClient, day: Int) -> Text {
  weeks = person.send(Server.plans.mine(0)).weeks
  week = weeks.first_where(it => it.monday == march(day).monday()) else panic("it isn't shown")
  "{week.used} of {week.share}"
}

pub fn wait_until(day: Int, time: Duration) { wait(march(day).start_of_day() + time - Clock.now()) }

// The events of each update, newest first.
pub fn updates_of(person: TestClient) -> List<List<Event>> {
  person.send(Server.updates.list()).map(update => update.events)
}

// Reads the calendar's card for a day in March.
pub fn card(tab: BrowserTab, day: Int) -> Text {
  tab.texts(css(".day:has(time[datetime='{march(day)}']) :is(strong, small)")).join(": ")
}

// ## The forms for a space

// An empty name chooses nobody. Either way the list of people closes, which uncovers the buttons.
pub fn choose_holder(tab: BrowserTab, name: Str) {
  tab.type("Holder", name)
  if name == "" {
    tab.press("tab")
  } else {
    tab.click(css("[role=option]", text: "{name} ({name}@example.com)"))
  }
}

pub fn open_form(label: Str, menu_item: Str) -> BrowserTab {
  tab = signed_in("admin").open_tab("/spaces")
  tab.click("Change {label}")
  tab.click(menu_item)
  tab
}

pub fn warnings(tab: BrowserTab) -> List<Text> { tab.texts(css("dialog .warning")) }

pub fn warning_about(label: Str) -> Text {
  "{label} will have no holder, so it will be promised to whoever is in line. This can't be undone."
}
