import test_tabs { BrowserTab, css }
import time
import server/scenarios { TestClient, wait }
import ./main { play }
import ./plans
import ./scenes {
  borrower, choose_zone, holder, march, parking, release, request, signed_in, wait_until,
}

with scenarios

fn today_for(person: TestClient) -> Int { person.send(Server.plans.mine(0)).today.date.day }

test "a day begins at midnight in the time zone that the manager chooses" with test_tabs {
  play(() => {
    admin = signed_in("admin")
    tab = admin.open_tab("/spaces")
    tab.click("Choose the time zone")
    tab.type("Time zone", "new york")
    tab.click(css("[role=option]", text: "America/New York"))
    tab.click("Save")
    expect tab.has_text(css("main"), "Each day begins at midnight in America/New York.")
    tab.close()

    wait(19h + 55m)
    expect today_for(admin) == 1
    wait(5m)
    expect today_for(admin) == 2
    expect choose_zone("Mars/Olympus") fails e and e.message == "Choose a time zone from the list."
  })
}

// New York's clocks skip 02:00 on March 14, and those of the Azores skip midnight on March 28.
test "when the clocks change, a borrower can still be moved until the day begins, and not after" {
  play(() => {
    (name, day, start) = each(
      ("America/New_York", 14, "2027-03-14T05:00:00Z"),
      ("America/New_York", 15, "2027-03-15T04:00:00Z"),
      ("Atlantic/Azores", 28, "2027-03-28T01:00:00Z"),
    )
    choose_zone(name)
    (ann, bo, xi) = (holder("ann", "A1"), holder("bo", "B1"), borrower("xi"))
    release(ann, [day])
    request(xi, [day])
    release(bo, [day])
    until_start = (time.parse(start) else panic("that isn't a time")) - Clock.now()
    has_begun = each(false, true)
    wait(if has_begun { until_start + 1s } else { until_start - 1m })
    request(ann, [day])
    expect (today_for(xi), parking(xi, day))
      == if has_begun { (day, "A1") } else { (day - 1, "B1") }
  })
}

test "a new time zone can't make a borrower movable again" {
  play(() => {
    (ann, bo, xi) = (holder("ann", "A1"), holder("bo", "B1"), borrower("xi"))
    release(ann, [2])
    request(xi, [2])
    release(bo, [2])
    wait(15h)
    for name in ["America/Lima", "Pacific/Honolulu"] { choose_zone(name) }
    request(ann, [2])
    expect today_for(ann) == 2 and parking(xi, 2) == "A1"
  })
}

test "a new office's date follows its time zone at once" {
  play(() => {
    choose_zone("Pacific/Honolulu")
    expect today_for(signed_in("admin")) == 28
  })
}

fn save_zone(tab: BrowserTab, name: Str) {
  tab.type("Time zone", name)
  tab.click(css("[role=option]", text: name))
  tab.click("Save")
}

fn is_asked_about(tab: BrowserTab, date: Str) -> Bool {
  tab.screen().contains("It's already {date} in")
    and tab.screen().contains("today will be over for everyone")
}

test "a manager is asked before a time zone ends today, and can choose another" with test_tabs {
  play(() => {
    wait(6h)
    admin = signed_in("admin")
    choose_zone("UTC")
    tab = admin.open_tab("/spaces")
    tab.click("Change the time zone")
    save_zone(tab, "Pacific/Auckland")
    expect today_for(admin) == 1 and is_asked_about(tab, "Tue, Mar 2")
    tab.click("Cancel")
    expect today_for(admin) == 1 and admin.send(Server.office.time_zone()) == "UTC"

    save_zone(tab, "Europe/Paris")
    expect tab.count(css("dialog")) == 0
    expect today_for(admin) == 1 and admin.send(Server.office.time_zone()) == "Europe/Paris"
  })
}

// The zones' hours are ahead of UTC. Choosing Honolulu at 09:00 UTC leaves the board on Monday,
// though it's still Sunday there.
test "between any two zones, the screen asks just when the date would move on" with test_tabs {
  set_time_limit(120s)
  play(() => {
    zones: List<(Text, Int)> = [
      ("Pacific/Honolulu", -10), ("Europe/Paris", 1), ("Pacific/Auckland", 13),
    ]
    ((from, from_hours), (to, to_hours)) = (zones[each(0..3)], zones[each(0..3)])
    hour = each(9, 11, 23)
    _ = holder("ann", "A1")
    wait(1h * (hour - 9))
    choose_zone(from)

    admin = signed_in("admin")
    tab = admin.open_tab("/spaces")
    tab.click("Change the time zone")
    save_zone(tab, to)
    expect today_for(admin) == if hour + from_hours >= 24 { 2 } else { 1 }
    ends_today = hour + from_hours < 24 <= hour + to_hours
    expect is_asked_about(tab, "Tue, Mar 2") == ends_today
    if ends_today {
      tab.click("Save and end today")
      expect today_for(admin) == 2
    }

    expect admin.send(Server.office.time_zone()) == to
  })
}

test "a save that arrives after midnight in the chosen zone doesn't end today unasked"
    with test_tabs {
  play(() => {
    admin = signed_in("admin")
    wait(1h + 59m)
    tab = admin.open_tab("/spaces")
    tab.click("Choose the time zone")
    tab.type("Time zone", "Pacific/Auckland")
    tab.click(css("[role=option]", text: "Pacific/Auckland"))
    wait_until(1, 11h - 1s)
    tab.set_network(:late_request(2s))
    tab.click("Save")
    wait(1m)
    expect today_for(admin) == 1 and tab.has_text(css("dialog"), "it wasn't saved")
    tab.click("Save")
    expect is_asked_about(tab, "Tue, Mar 2")
  })
}

test "the server refuses an unknown zone, or a later date that the manager wasn't asked about" {
  play(() => {
    wait(6h)
    (name, message) = each(("Mars/Olympus", "from the list"), ("Pacific/Auckland", "wasn't saved"))
    change = Edit<Text?>.of(none, Text(name))
    saving =
      Server.office.set_time_zone(change, agreed_date: each(none, some(march(1)), some(march(3))))
    expect signed_in("admin").send(saving) fails e and e.message.contains(message)
  })
}

// ## The weekly share

test "the share starts as none, and a manager sets it and takes it away" with test_tabs {
  play(() => {
    admin = signed_in("admin")
    tab = admin.open_tab("/spaces")
    expect tab.has_text(css("main"), "There's no weekly share")
    tab.click("Change the share")
    expect tab.texts(css("dialog option"))
      == ["None", "1 day", "2 days", "3 days", "4 days", "5 days", "6 days"]
    tab.type("Weekly share", "2")
    tab.click("Save")
    expect tab.has_text(css("main"), "Each borrower's share is 2 days a week.")
    expect admin.send(Server.office.share()) == 2

    tab.click("Change the share")
    expect tab.value("Weekly share") == "2"
    tab.type("Weekly share", "None")
    tab.click("Save")
    expect admin.send(Server.office.share()) is none
  })
}

test "a coworker can't set a share" {
  play(() => {
    setting = Server.office.set_share(Edit<Share?>.of(none, 2))
    expect borrower("xi").send(setting) fails e and e.kind is :forbidden
    expect signed_in("admin").send(Server.office.share()) is none
  })
}

// The page's types can't hold these, so the test edits the request.
test "a manager can't set a share of 0 or 7" {
  play(() => {
    admin = signed_in("admin")
    (days, status, saved) = each((0, 400, none), (7, 400, none), (6, 200, some(Share(6))))
    var call = admin.new_call(Server.office.set_share(Edit<Share?>.of(none, 2)))
    call.body = call.body.replace("2", "{days}")
    reply = call.send()
    expect reply.status() == status and admin.send(Server.office.share()) == saved
  })
}
