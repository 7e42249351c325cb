import tasks
import test_tabs { css }
import server/scenarios { wait }
import ./main { play }
import ./people
import ./plans
import ./scenes {
  add_space, borrower, card, close_space, holder, invited, march, parking, release, request,
  set_share, signed_in, used, wait_until,
}
import ./updates

with scenarios

test "days beyond the share go on standby, even if a space is free, and hold nobody up" {
  play(() => {
    (ann, xi, yan) = (holder("ann", "A1"), borrower("xi"), borrower("yan"))
    set_share(2)
    week = [8, 9, 10, 11, 12]
    release(ann, week)
    request(xi, week)
    expect week.map(day => parking(xi, day)) == ["A1", "A1", "standby", "standby", "standby"]
    expect used(xi, 8) == "2 of 2"

    request(yan, [10])
    request(ann, [11])
    expect parking(yan, 10) == "A1" and parking(ann, 11) == "A1"
    wait(1m)
    expect xi.send(Server.updates.list()).is_empty()
  })
}

test "days are taken in date order, room alone books nothing, and today and tomorrow are free of it" {
  play(() => {
    (_, xi) = (holder("ann", "A1"), borrower("xi"))
    set_share(2)
    request(xi, [8, 5, 4, 3])
    expect [3, 4, 5, 8].map(day => parking(xi, day))
      == ["waiting 1", "waiting 1", "standby", "waiting 1"]

    _ = xi.send(Server.plans.leave_line(march(3)))
    wait(1m)
    expect parking(xi, 5) == "standby"
    request(xi, [5])
    expect parking(xi, 5) == "waiting 1"

    request(xi, [1, 2])
    expect parking(xi, 1) == "waiting 1" and parking(xi, 2) == "waiting 1"
    expect used(xi, 1) == "4 of 2"
  })
}

test "changing the share alters no booking or standby" {
  play(() => {
    (ann, xi) = (holder("ann", "A1"), borrower("xi"))
    week = [8, 9, 10, 11, 12]
    release(ann, week)
    request(xi, week)
    set_share(1)
    request(xi, [9])
    expect week.all(day => parking(xi, day) == "A1")

    request(xi, [13])
    expect parking(xi, 13) == "standby"
    set_share(none)
    wait(1m)
    expect parking(xi, 13) == "standby"
    request(xi, [13])
    expect parking(xi, 13) == "waiting 1"
  })
}

test "giving up a day ends its standby, and nobody else's" {
  play(() => {
    (xi, yan) = (borrower("xi"), borrower("yan"))
    set_share(1)
    for person in [xi, yan] { request(person, [3, 4, 5, 5]) }
    release(xi, [5])
    expect [parking(xi, 4), parking(xi, 5), parking(yan, 5)] == ["standby", "none", "standby"]
  })
}

test "closing an account or becoming a holder ends every standby, and a holder isn't limited" {
  play(() => {
    (admin, ann) = (signed_in("admin"), holder("ann", "A1"))
    ((xi, xi_id), (yan, yan_id)) = (invited("xi"), invited("yan"))
    set_share(1)
    release(ann, [3, 5])
    request(xi, [3, 5, 6])
    request(yan, [3, 5, 6])
    for is_closed in [true, false] { admin.send(Server.people.set_disabled(xi_id, is_closed)) }
    expect [5, 6].map(day => parking(signed_in("xi"), day)) == ["none", "none"]

    add_space("B1", holder_id: yan_id)
    expect parking(yan, 5) == "B1"
    week = [8, 9, 10, 11, 12]
    release(yan, week)
    request(yan, week)
    expect week.all(day => parking(yan, day) == "B1")

    wait_until(4, 1m)
    expect ann.send(Server.plans.mine(0)).tomorrow.free_count == 1

    // The 6th had no plan of its own, and its standby doesn't come back either.
    close_space("B1")
    expect parking(yan, 6) == "none"
  })
}

test "requests from one person at the same time can't pass the share together" {
  play(() => {
    simulate(only: [], () => {
      xi = borrower("xi")
      set_share(1)
      _ = tasks.map([3, 4, 5], day => xi.post_call(Server.plans.request([march(day)])))
      expect [3, 4, 5].map(day => parking(xi, day)).sorted() == ["standby", "standby", "waiting 1"]
    })
  })
}

// ## Through the page

test "a button says if it means standby, and the day then says when it joins the line"
    with test_tabs {
  play(() => {
    release(holder("ann", "A1"), [3, 4])
    set_share(1)
    tab = borrower("xi").open_tab("/")
    tab.click("Book on Wed, Mar 3")
    expect tab.texts(css(".day button"))[..7] == [
      "Join the line", "Join the line", "Give it up", "Move", "Go on standby", "Go on standby",
      "Join the line",
    ]

    tab.click("Go on standby on Thu, Mar 4")
    expect tab.is_visible("Thu, Mar 4: On standby.")
    expect card(tab, 4) == "On standby: Joins the line on Wed, Mar 3"
    expect tab.texts(css(".day.is-standby button")) == ["Leave standby"]
    wait(1s)
    tab.click("Leave standby on Thu, Mar 4")
    expect card(tab, 4) == "Not booked: 1 space free"
  })
}

test "a standby day offers to book once there's room in the share" with test_tabs {
  play(() => {
    (ann, xi) = (holder("ann", "A1"), borrower("xi"))
    (is_lent, offer, outcome) = each((true, "Book", "A1"), (false, "Join the line", "waiting 1"))
    if is_lent { release(ann, [4]) }
    set_share(1)
    request(xi, [3, 4, 5])
    tab = xi.open_tab("/")
    tab.click("Leave the line on Wed, Mar 3")
    expect tab.texts(css(".day.is-standby button"))
      == [offer, "Leave standby", "Join the line", "Leave standby"]

    tab.click("{offer} on Thu, Mar 4")
    expect parking(xi, 4) == outcome
    expect tab.texts(css(".day.is-standby button")) == ["Leave standby"]
  })
}

test "planning several days says how many were booked, put in line and put on standby"
    with test_tabs {
  play(() => {
    (first_lent, counts) = each(
      (8, "2 days, are in line on 0, and are on standby for 3."),
      (9, "1 day, are in line on 1, and are on standby for 3."),
    )
    release(holder("ann", "A1"), [8, 9, 10, 11, 12].filter(day => day >= first_lent))
    set_share(2)
    tab = borrower("xi").open_tab("/")
    tab.click("Plan several days")
    expect tab.has_text(css("dialog"), "days beyond your weekly share go on standby")
    tab.type("Last day", "2027-03-12")
    tab.type("First day", "2027-03-08")
    tab.click("Book 5 days")
    expect tab.is_visible("You have a space on {counts}")
    expect tab.texts(css(".week .badge"))[1] == "2 of 2 days used"
  })
}
