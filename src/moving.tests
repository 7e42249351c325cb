// Moving a booked day to another day.
import tasks
import test_tabs { BrowserTab, css }
import time { Date }
import server/scenarios { TestClient, anonymous, becomes_true, checkpoint, wait }
import ./board
import ./calendar { days_after }
import ./main { play }
import ./plans
import ./scenes {
  add_space, borrower, card, goes_to_line, holder, invited, mails_to, march, parking, release,
  request, set_share, signed_in, updates_of, used, wait_until, warnings,
}

with scenarios

// Returns "moved", or the reason why not.
fn move_dates(person: TestClient, from: Date, to: Date) -> Text {
  _ = person.send(Server.plans.move(from, to)) catch refusal { return refusal.message }
  "moved"
}

fn move(person: TestClient, from: Int, to: Int) -> Text {
  move_dates(person, march(from), march(to))
}

const is_holder = "You hold a space, so you can't move a day."
const not_booked = "You don't have a space on the day that you're moving."
const already_booked = "You already have a space on the new day."
const full = "No space is free on the new day, so nothing has changed."
const beyond_share = "The new day is beyond your weekly share, so nothing has changed."

// Ann holds the only space and lends these days. Xi has booked the first of them.
fn xi_booked(lent: [Int]) -> (TestClient, TestClient) {
  (ann, xi) = (holder("ann", "A1"), borrower("xi"))
  release(ann, lent)
  request(xi, lent[..1])
  (ann, xi)
}

test "the old day goes to whoever is next, who is told, and the mover isn't" {
  play(() => {
    ((ann, xi), yan) = (xi_booked([3, 4]), borrower("yan"))
    for person in [yan, ann] { request(person, [3]) }
    wait(1m)
    (since, earlier) = (checkpoint(), updates_of(ann))
    expect move(xi, 3, 4) == "moved"
    expect [ann, yan, xi].map(it => parking(it, 3)) == ["A1", "waiting 1", "none"]
    expect parking(xi, 4) == "A1"

    wait(1m)
    expect updates_of(ann).size == earlier.size + 1
    expect updates_of(ann)[0] == [:served(march(3), "A1")]
    expect mails_to("ann", since) == ["Wed, Mar 3: park in A1. You hold A1."]
    expect updates_of(xi).is_empty() and mails_to("xi", since).is_empty()
  })
}

test "the new space is chosen as for any booking" {
  play(() => {
    (_, xi) = xi_booked([3, 4])
    add_space("V1")
    expect move(xi, 3, 4) == "moved" and parking(xi, 4) == "V1"

    // Nobody has planned the 5th.
    expect move(xi, 4, 5) == "moved" and parking(xi, 5) == "V1"
  })
}

test "only a borrower who has a space can move it" {
  play(() => {
    ((ann, xi), yan) = (xi_booked([3, 4]), borrower("yan"))
    set_share(1)
    request(yan, [3, 5])
    expect move(yan, 3, 4) == not_booked and move(yan, 5, 4) == not_booked
    expect move(ann, 2, 4) == is_holder
    expect anonymous().send(Server.plans.move(march(3), march(4))) fails e and e.kind is :signed_out
    expect [3, 4, 5].map(day => parking(yan, day)) == ["waiting 1", "none", "standby"]
    expect parking(xi, 3) == "A1" and parking(ann, 2) == "A1" and parking(ann, 4) == "away"
  })
}

test "a day that has been moved can't be moved again from another device" {
  play(() => {
    (_, xi) = xi_booked([3, 4, 5])
    phone = signed_in("xi")
    expect move(xi, 3, 4) == "moved" and move(phone, 3, 5) == not_booked
    expect [3, 4, 5].map(day => parking(xi, day)) == ["none", "A1", "none"]
  })
}

test "a move has to be to another day, and both have to be days that can be planned" {
  play(() => {
    (ann, xi) = xi_booked([3, 1])
    may_30 = days_after(march(1), 90)
    _ = ann.send(Server.plans.release([may_30]))
    over = "That day is over, so it can't be changed."
    expect move(xi, 3, 3) == already_booked
    expect move_dates(xi, march(3), days_after(march(1), -1)) == over
    expect move_dates(xi, march(3), days_after(may_30, 1)) == "You can only plan 90 days ahead."
    expect parking(xi, 3) == "A1"

    request(xi, [1])
    expect move(xi, 3, 1) == already_booked
    wait(24h)
    expect move_dates(xi, march(1), may_30) == over
    expect move_dates(xi, march(3), may_30) == "moved"
    expect xi.send(Server.plans.mine(3)).days.first_where(it => it.date == may_30)?.standing
        is some(:borrowed(place, _))
      and place.label == "A1"
  })
}

test "a move to a full day leaves the mover's turn or standby there as it was" {
  play(() => {
    (_, xi) = xi_booked([3])
    set_share(2)
    request(xi, [4, 5])
    expect [4, 5, 6].all(day => move(xi, 3, day) == full)
    expect [3, 4, 5, 6].map(day => parking(xi, day)) == ["A1", "waiting 1", "standby", "none"]
  })
}

// ## The share and standby

test "the old day makes room in its week's share, and the new day's standby ends" {
  play(() => {
    ((_, xi), yan) = (xi_booked([3, 4, 5]), borrower("yan"))
    set_share(1)
    for person in [xi, yan] { request(person, [3, 4, 5]) }
    expect move(xi, 3, 4) == "moved" and used(xi, 3) == "1 of 1"
    expect [3, 4, 5].map(day => parking(xi, day)) == ["none", "A1", "standby"]
    expect [3, 4, 5].map(day => parking(yan, day)) == ["A1", "standby", "standby"]

    expect xi.send(Server.board.on_day(march(4))).on_standby.map(it => it.name) == ["yan"]
  })
}

test "a move can't pass the share, except to today or tomorrow" {
  play(() => {
    ((_, xi), yan) = (xi_booked([3, 1, 2, 4, 8, 9, 15]), borrower("yan"))
    set_share(1)
    request(xi, [8])
    request(yan, [3])
    expect move(xi, 3, 9) == beyond_share
    expect [parking(xi, 3), parking(xi, 9), parking(yan, 3)] == ["A1", "none", "waiting 1"]
    expect updates_of(yan).is_empty()

    near = each(1, 2)
    expect move(xi, 8, near) == "moved" and used(xi, 3) == "2 of 1"
    expect move(xi, near, 4) == beyond_share and move(xi, near, 15) == "moved"
  })
}

test "moving today in the evening frees it from the share and from the manager's figures"
    with test_tabs {
  play(() => {
    (_, xi) = xi_booked([1, 3])
    set_share(1)
    wait_until(1, 18h)
    expect move(xi, 1, 3) == "moved"
    expect parking(xi, 3) == "A1" and used(xi, 3) == "1 of 1"

    wait_until(2, 9h)
    tab = signed_in("admin").open_tab("/spaces")
    expect tab.texts(css(".stats :is(dt, dd)"))
      == ["Days borrowed", "0", "Waited and got no space", "0", "Lent and not booked", "1"]
  })
}

test "a move just after midnight doesn't get ahead of a standby that's due" {
  play(() => {
    ((_, xi), yan) = (xi_booked([8, 5]), borrower("yan"))
    set_share(1)
    request(yan, [3, 5])
    wait_until(4, 0s)
    expect move(xi, 8, 5) == full
    wait(1m)
    expect parking(xi, 8) == "A1" and parking(yan, 5) == "A1" and updates_of(yan).size == 1
  })
}

// ## The offer

test "a day is offered, within the share, just when a move to it would be made" {
  play(() => {
    ((_, xi), yan) = (xi_booked([3, 1, 4, 5, 6, 8, 9, 15]), borrower("yan"))
    request(yan, [5])
    request(xi, [8])
    set_share(1)
    request(xi, [4])
    offer = xi.send(Server.plans.move_offer(march(3)))
    expect offer.days.map(it => (it.date.day, it.is_beyond_share))
      == [(1, false), (4, false), (6, false), (9, true), (15, false)]

    for day in 1..=16 {
      is_offered = offer.days.any(it => it.date == march(day) and not it.is_beyond_share)
      expect (move(xi, 3, day) == "moved") == is_offered
      if is_offered { expect move(xi, day, 3) == "moved" }
    }
  })
}

test "the offer runs from today to the last day that can be planned" {
  play(() => {
    xi = borrower("xi")
    add_space("V1")
    request(xi, [3])
    wait(24h)
    expect xi.send(Server.plans.move_offer(march(3))).days.map(it => it.date)
      == [march(2)] + march(4).through(days_after(march(2), 90))
  })
}

// ## Races and faults

test "two movers and a booker race for one space, and a mover who loses keeps their day" {
  play(() => {
    simulate(only: [], () => {
      ((_, xi), yan, zed) = (xi_booked([2, 3, 4]), borrower("yan"), borrower("zed"))
      request(yan, [3])
      answers = tasks.map_index(3, i => match i {
        0 => move(xi, 2, 4)
        1 => move(yan, 3, 4)
        else => "{zed.post_call(Server.plans.request([march(4)])).status()}"
      })

      expect [xi, yan, zed].count(it => parking(it, 4) == "A1") == 1 and answers[2] == "200"
      for i, mover in [xi, yan] {
        outcome = (answers[i], parking(mover, 2 + i), parking(mover, 4))
        expect outcome == ("moved", "none", "A1") or outcome == (full, "A1", "none")
      }
    })
  })
}

test "a move is all or nothing, even if the server crashes or its disk fails" {
  play(() => {
    ((_, xi), yan) = (xi_booked([3, 4]), borrower("yan"))
    request(yan, [3])
    _ = simulate(() => xi.post_call(Server.plans.move(march(3), march(4))))
    outcome = (parking(xi, 3), parking(xi, 4), parking(yan, 3), updates_of(yan).size)
    expect outcome == ("none", "A1", "A1", 1) or outcome == ("A1", "none", "waiting 1", 0)
  })
}

// ## Through the page

fn offered(tab: BrowserTab) -> List<Text> { tab.texts(css("dialog time")) }

fn pick(tab: BrowserTab, day: Int) { tab.click(css("dialog time[datetime='{march(day)}']")) }

test "a move names both days and the space, and is made once whatever the network does"
    with test_tabs {
  play(() => {
    (_, xi) = xi_booked([3, 4])
    (tab, since) = (xi.open_tab("/"), checkpoint())
    expect tab.texts(css(".day.is-borrowed button")) == ["Give it up", "Move"]
    tab.click("Move Wed, Mar 3")
    expect offered(tab) == ["Thu, Mar 4"] and warnings(tab).is_empty()

    tab.set_network(each(:ok, :lost_request(1), :lost_reply(1), :repeat(30s)))
    pick(tab, 4)
    expect becomes_true(
      25s,
      () => tab.is_visible("Moved from Wed, Mar 3 to Thu, Mar 4. Park in A1."),
    )
    wait(1m)
    expect tab.count(css("dialog")) == 0
    expect card(tab, 3) == "Not booked: 1 space free" and card(tab, 4) == "Park in A1: ann's space"
    expect updates_of(xi).is_empty() and mails_to("xi", since).is_empty()
  })
}

test "the mover is warned if someone is waiting, or starts to, and can back out" with test_tabs {
  play(() => {
    ((ann, xi), yan) = (xi_booked([3, 4]), borrower("yan"))
    tab = xi.open_tab("/")
    tab.click("Move Wed, Mar 3")
    for person in [yan, ann] { request(person, [3]) }
    wait(5s)
    expect warnings(tab) == [goes_to_line]
    tab.click("Cancel")
    expect parking(xi, 3) == "A1"

    tab.click("Move Wed, Mar 3")
    expect warnings(tab) == [goes_to_line]
    pick(tab, 4)
    expect [ann, yan, xi].map(it => parking(it, 3)) == ["A1", "waiting 1", "none"]
    expect parking(xi, 4) == "A1"
  })
}

test "someone whose new day has just been taken is told so, and keeps the old one" with test_tabs {
  play(() => {
    ((_, xi), yan, zed) = (xi_booked([3, 4]), borrower("yan"), borrower("zed"))
    request(yan, [3])
    tab = xi.open_tab("/")
    tab.click("Move Wed, Mar 3")
    tab.set_network(:late_request(2s))
    pick(tab, 4)
    request(zed, [4])
    expect becomes_true(10s, () => tab.screen().contains(full))
    expect [3, 4].map(day => parking(xi, day)) == ["A1", "none"]
    expect parking(yan, 3) == "waiting 1" and updates_of(yan).is_empty()
  })
}

test "the days on offer have a free space and are in order, in any week" with test_tabs {
  play(() => {
    (_, xi) = xi_booked([3, 10, 5, 4, 1])
    request(xi, [4])
    request(borrower("yan"), [5])
    tab = xi.open_tab("/")
    tab.click("Move Wed, Mar 3")
    expect offered(tab) == ["Mon, Mar 1", "Wed, Mar 10"]
    pick(tab, 1)
    expect tab.texts(css(".sign strong"))[0] == "Park in A1"

    wait(1s)
    tab.click("Move Mon, Mar 1")
    expect offered(tab) == ["Wed, Mar 3", "Wed, Mar 10"]
    pick(tab, 10)
    expect tab.texts(css(".day.is-borrowed time")) == ["Thu, Mar 4", "Wed, Mar 10"]
    expect tab.texts(css(".day.is-free time")) == ["Mon, Mar 1", "Wed, Mar 3"]
  })
}

fn has_move_button(person: TestClient) -> Bool {
  person.open_tab("/").texts(css(".day button")).has("Move")
}

test "Move says if no other day is free, and isn't there for anyone who can't move" with test_tabs {
  play(() => {
    ((ann, xi), yan) = (xi_booked([3]), borrower("yan"))
    set_share(1)
    request(yan, [3, 5])
    tab = xi.open_tab("/")
    tab.click("Move Wed, Mar 3")
    expect tab.is_visible("No other day has a free space.")

    release(ann, [4])
    wait(5s)
    expect offered(tab) == ["Thu, Mar 4"]
    expect has_move_button(xi) and not has_move_button(yan) and not has_move_button(ann)
  })
}

test "a holder who is in someone else's space can't move that day" with test_tabs {
  play(() => {
    (ann, (bo, bo_id)) = (holder("ann", "A1"), invited("bo"))
    release(ann, [1, 2])
    request(bo, [1])
    add_space("B1", holder_id: bo_id)
    release(bo, [2])
    expect card(bo.open_tab("/"), 1) == "Park in A1: ann's space"
    expect not has_move_button(bo) and move(bo, 1, 2) == is_holder
  })
}

test "a day that's beyond the share is listed, but can't be chosen" with test_tabs {
  play(() => {
    (_, xi) = xi_booked([3, 4, 8, 9])
    set_share(1)
    request(xi, [8])
    tab = xi.open_tab("/")
    tab.click("Move Wed, Mar 3")
    expect offered(tab) == ["Thu, Mar 4", "Tue, Mar 9"]
    expect tab.texts(css("dialog small")) == ["1 space free", "Beyond your share"]
    expect tab.texts(css("dialog button:disabled time")) == ["Tue, Mar 9"]
  })
}
