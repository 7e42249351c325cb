import tasks
import test_tabs { css }
import server/scenarios { anonymous, becomes_true, kill, start, wait }
import ./main { play }
import ./scenes { add_space, borrower, card, holder, march, parking }

with scenarios

test "a borrower keeps their day through a holder's return and a restart" {
  play(() => {
    (ann, bo, xi, yan) = (holder("ann", "A1"), holder("bo", "B1"), borrower("xi"), borrower("yan"))
    scenes.release(ann, [2, 3])
    scenes.request(xi, [2])
    scenes.request(yan, [2])
    scenes.request(ann, [2])
    kill()
    start([])
    expect [ann, xi, yan].map(it => parking(it, 2)) == ["waiting 1", "A1", "waiting 2"]

    scenes.release(bo, [2])
    expect [ann, xi, yan].map(it => parking(it, 2)) == ["A1", "B1", "waiting 1"]
    expect [ann, xi, bo].map(it => parking(it, 3)) == ["away", "none", "B1"]
  })
}

test "a borrower can be moved until midnight, and not after" {
  play(() => {
    (ann, bo, xi) = (holder("ann", "A1"), holder("bo", "B1"), borrower("xi"))
    scenes.release(ann, [2])
    scenes.request(xi, [2])
    scenes.release(bo, [2])
    (delay, anns, xis) = each((14h + 55m, "A1", "B1"), (15h, "B1", "A1"))
    wait(delay)
    scenes.request(ann, [2])
    expect parking(ann, 2) == anns and parking(xi, 2) == xis
  })
}

test "a day that's over or too far ahead is refused, and so is the rest of that call" {
  play(() => {
    ann = holder("ann", "A1")
    wait(24h)
    expect scenes.release(ann, [3, 1]) fails e and e.message.contains("That day is over")
    expect parking(ann, 3) == "A1"

    _ = ann.send(Server.plans.release([days_after(march(2), 90)]))
    expect ann.send(Server.plans.release([days_after(march(2), 91)])) fails e
      and e.message == "You can only plan 90 days ahead."
    expect scenes.request(anonymous(), [3]) fails e and e.kind is :signed_out
  })
}

test "three borrowers and a returning holder race for one space, and all but one wait" {
  play(() => {
    simulate(only: [], () => {
      people = [holder("ann", "A1"), borrower("xi"), borrower("yan"), borrower("zoe")]
      scenes.release(people[0], [2])
      _ = tasks.map_index(people.size, i => people[i].post_call(Server.plans.request([march(2)])))
      answers = people.map(it => parking(it, 2))
      expect answers.sorted() == ["A1", "waiting 1", "waiting 2", "waiting 3"]
      expect answers[0] == "A1" or answers[0] == "waiting 1"
    })
  })
}

test "a booking of several days is all or nothing, even if the server crashes or its disk fails" {
  play(() => {
    (ann, xi) = (holder("ann", "A1"), borrower("xi"))
    scenes.release(ann, [2, 3])
    _ = simulate(() => xi.post_call(Server.plans.request([march(2), march(3)])))
    expect parking(xi, 2) == parking(xi, 3)
    scenes.request(xi, [2, 3])
    expect parking(xi, 2) == "A1" and parking(xi, 3) == "A1"
  })
}

// ## Through the page

test "each person's calendar follows a loan, a booking and a change of mind" with test_tabs {
  play(() => {
    (ann, bo) = (holder("ann", "A1").open_tab("/"), holder("bo", "B1").open_tab("/"))
    xi = borrower("xi").open_tab("/")
    expect card(xi, 2) == "Not booked: Full" and card(ann, 2) == "Park in A1: Your own space"

    ann.click("Lend it on Tue, Mar 2")
    wait(5s)
    expect card(ann, 2) == "You're away: Nobody has booked it"
    expect card(xi, 2) == "Not booked: 1 space free"

    xi.click("Book on Tue, Mar 2")
    wait(5s)
    expect card(xi, 2) == "Park in A1: ann's space" and card(ann, 2) == "You're away: Lent to xi"
    expect xi.texts(css(".sign strong")) == ["Not booked", "Park in A1"]

    ann.click("Come back on Tue, Mar 2")
    wait(5s)
    expect card(ann, 2) == "1st in line: You're next for a space"

    bo.click("Lend it on Tue, Mar 2")
    expect bo.has_text(css("dialog"), "Someone is waiting")
    bo.click("Lend it")
    wait(5s)
    expect card(xi, 2) == "Park in B1: bo's space" and card(ann, 2) == "Park in A1: Your own space"
  })
}

test "a space with no holder is yours for the day, and only tomorrow's may still change"
    with test_tabs {
  play(() => {
    add_space("V1")
    xi = borrower("xi")
    scenes.request(xi, [1, 2])
    tab = xi.open_tab("/")
    expect card(tab, 2) == "Park in V1: Yours for the day"
    expect tab.texts(css(".sign[aria-label=Tomorrow] small"))
      == ["Which space you get can change until midnight."]
    expect tab.has_text(css(".sign[aria-label=Today]"), "Park in V1")
    expect not tab.has_text(css(".sign[aria-label=Today]"), "can change")
  })
}

test "someone who books the last space too late is told that they're in line" with test_tabs {
  play(() => {
    scenes.release(holder("ann", "A1"), [2])
    (xi, yan) = (borrower("xi").open_tab("/"), borrower("yan").open_tab("/"))
    yan.set_network(:late_request(2s))
    yan.click("Book on Tue, Mar 2")
    xi.click("Book on Tue, Mar 2")
    expect becomes_true(10s, () => yan.is_visible("Tue, Mar 2: 1st in line."))
    expect card(borrower("zoe").open_tab("/"), 2) == "Not booked: Full, 1 waiting"
  })
}

test "a day is booked and given up, whatever the network does" with test_tabs {
  play(() => {
    scenes.release(holder("ann", "A1"), [2])
    tab = borrower("xi").open_tab("/")
    tab.set_network(each(:lost_request(1), :lost_reply(1), :repeat(30s)))
    tab.click("Book on Tue, Mar 2")
    expect becomes_true(25s, () => tab.is_visible("Tue, Mar 2: Park in A1."))
    wait(1s)
    tab.click("Give it up on Tue, Mar 2")
    wait(1m)
    expect card(tab, 2) == "Not booked: 1 space free"
  })
}

test "the calendar reaches 90 days ahead, and hides only weekends that have no plans"
    with test_tabs {
  play(() => {
    ann = holder("ann", "A1")
    scenes.release(ann, [6])
    tab = ann.open_tab("/")
    expect tab.count(css(".day")) == 28 and tab.is_disabled("Earlier weeks")
    tab.click("Later weeks")
    expect tab.count(css(".day")) == 20 and tab.is_visible("Mar 29 – Apr 25")
    tab.click("Weekends")
    for _ in 0..2 { tab.click("Later weeks") }
    expect tab.count(css(".day")) == 7 and tab.is_visible("May 24 – May 30")
    expect tab.is_disabled("Later weeks")
  })
}

test "a page that's left open overnight moves on to the new day" with test_tabs {
  play(() => {
    ann = holder("ann", "A1")
    scenes.release(ann, [2])
    wait(14h + 58m)
    tab = ann.open_tab("/")
    expect tab.texts(css(".sign strong")) == ["Park in A1", "You're away"]
    wait(3m)
    expect tab.texts(css(".sign strong")) == ["You're away", "Park in A1"] and card(tab, 1) == ""
  })
}

test "a holder lends every Friday, and a borrower asks for two weeks" with test_tabs {
  play(() => {
    (ann, xi) = (holder("ann", "A1").open_tab("/"), borrower("xi").open_tab("/"))
    ann.click("Plan several days")
    ann.type("Last day", "2027-03-26")
    for weekday in ["Mon", "Tue", "Wed", "Thu"] { ann.click(weekday) }
    ann.click("Lend 4 days")
    expect ann.is_visible("Your space is lent on 4 days.")
    expect ann.texts(css(".day.is-away time"))
      == ["Fri, Mar 5", "Fri, Mar 12", "Fri, Mar 19", "Fri, Mar 26"]

    xi.click("Plan several days")
    xi.type("Last day", "2027-03-14")
    xi.click("Book 9 days")
    expect xi.is_visible("You have a space on 2 days, and are in line on 7.")
    xi.click("Plan several days")
    xi.click("I don't need a space")
    xi.click("Give up 5 days")
    expect xi.texts(css(".day.is-borrowed time")) == ["Fri, Mar 12"]
  })
}

test "planning several days says so when they all turn out alike" with test_tabs {
  play(() => {
    scenes.release(holder("ann", "A1"), [2, 3, 4, 5, 8])
    (xi, yan) = (borrower("xi").open_tab("/"), borrower("yan").open_tab("/"))
    for tab in [xi, yan] {
      tab.click("Plan several days")
      tab.click("Book 5 days")
    }

    expect xi.is_visible("You have a space on all 5 days.")
    expect yan.is_visible("You're in line on all 5 days.")
    yan.click("Plan several days")
    yan.click("I don't need a space")
    yan.click("Give up 5 days")
    expect yan.is_visible("You have nothing booked on those 5 days.")
  })
}

test "a range that has none of the ticked weekdays can't be saved" with test_tabs {
  play(() => {
    tab = borrower("yan").open_tab("/")
    tab.click("Plan several days")
    tab.type("Last day", "2027-03-07")
    tab.type("First day", "2027-03-06")
    expect tab.is_visible("None of those dates is on a day that you've ticked.")
    expect tab.is_disabled(css("dialog .primary"))
  })
}

test "a range that can't be planned is explained" with test_tabs {
  play(() => {
    tab = borrower("xi").open_tab("/")
    tab.click("Plan several days")
    (field, date, message) = each(
      ("First day", "2027-02-28", "The first day is already over."),
      ("Last day", "2027-03-01", "The last day is before the first."),
      ("Last day", "9999-01-01", "You can plan as far as Sun, May 30."),
    )
    tab.type(field, date)
    expect tab.is_visible(message) and tab.is_disabled(css("dialog .primary"))
  })
}

test "someone joins the line, and is asked before they lose their turn" with test_tabs {
  play(() => {
    (tab, yan) = (borrower("xi").open_tab("/"), borrower("yan"))
    tab.click("Join the line on Tue, Mar 2")
    scenes.request(yan, [2])
    wait(5s)
    tab.click("Leave the line on Tue, Mar 2")
    tab.click("Cancel")
    expect card(yan.open_tab("/"), 2) == "2nd in line: No space for you yet"
    tab.click("Leave the line on Tue, Mar 2")
    tab.click("Leave the line")
    expect parking(yan, 2) == "waiting 1"
  })
}

test "someone whose turn comes while they're asked about leaving the line keeps the space"
    with test_tabs {
  play(() => {
    (ann, xi, yan) = (holder("ann", "A1"), borrower("xi"), borrower("yan"))
    scenes.request(xi, [2])
    scenes.request(yan, [2])
    tab = xi.open_tab("/")
    tab.click("Leave the line on Tue, Mar 2")
    scenes.release(ann, [2])
    wait(5s)
    tab.click("Leave the line")
    expect parking(xi, 2) == "A1"
    expect tab.screen().contains("Your turn has just come, so you now have a space that day.")
  })
}

test "leaving the line ends a wait and never takes a space, whatever happened just before"
    with test_tabs {
  play(() => {
    (ann, bo, xi, yan) = (holder("ann", "A1"), holder("bo", "B1"), borrower("xi"), borrower("yan"))
    (day, is_holder) = (each(1, 2), each(false, true))
    scenes.release(ann, [day])
    scenes.request(xi, [day])
    waiter = if is_holder { ann } else { yan }
    scenes.request(waiter, [day])
    tab = waiter.open_tab("/")
    tab.set_network(:late_request(2s))
    tab.click(css(".day.is-waiting button"))

    meanwhile = each("lent", "given up", "nothing")
    if meanwhile == "lent" { scenes.release(bo, [day]) }
    if meanwhile == "given up" { scenes.release(xi, [day]) }
    before = parking(waiter, day)
    expect (before == "waiting 1") == (meanwhile == "nothing")
    wait(10s)
    after_leaving: Text = if is_holder { "away" } else { "none" }
    expect parking(waiter, day) == if meanwhile == "nothing" { after_leaving } else { before }
  })
}

test "in the middle of a week, each day is still in its weekday's column" with test_tabs {
  play(() => {
    wait(48h)
    tab = borrower("xi").open_tab("/")
    expect tab.texts(css(".day time"))[..4]
      == ["Wed, Mar 3", "Thu, Mar 4", "Fri, Mar 5", "Mon, Mar 8"]
    boxes = tab.bounding_boxes(css(".day"))
    expect boxes[0].x == boxes[5].x and boxes[3].x < boxes[0].x
  })
}
