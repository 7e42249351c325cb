// What holders and borrowers are told about who gets a space.
import test_tabs { css }
import server/scenarios { TestClient, wait }
import ./main { play }
import ./scenes {
  borrower, card, close_space, goes_to_line, holder, march, parking, release, request, set_share,
  wait_until, warnings,
}

with scenarios

const a1_is_closed = "A1 is closed, so nobody will get it, and you can't have it back."
const goes_to_closed_space = "Someone in a closed space will get this one at once. If you change your mind, you'll have to wait for another."
const is_next = "1st in line: You're next for a space"
const is_not_next = "1st in line: Someone in a closed space goes first"

// Xi has A1 on the 1st and the 3rd, though it's closed. Bo holds B1, and has lent the 4th.
fn bo_and_xi() -> (TestClient, TestClient) {
  (ann, bo, xi) = (holder("ann", "A1"), holder("bo", "B1"), borrower("xi"))
  release(ann, [1, 3])
  request(xi, [1, 3])
  release(bo, [4])
  close_space("A1")
  (bo, xi)
}

test "a closed space goes to nobody, and its borrower goes before the line" with test_tabs {
  play(() => {
    ((_, xi), yan) = (bo_and_xi(), borrower("yan"))
    request(yan, [3])
    (tab, yans) = (xi.open_tab("/"), yan.open_tab("/"))
    expect card(yans, 3) == is_not_next

    tab.click("Move Wed, Mar 3")
    expect warnings(tab) == [a1_is_closed]
    tab.click("Cancel")
    tab.click("Give it up on Wed, Mar 3")
    expect warnings(tab) == [a1_is_closed]
    tab.click("Give it up")
    wait(5s)
    expect parking(xi, 3) == "none" and card(yans, 3) == is_next
  })
}

test "with nobody in line, a lender is warned that a closed space's borrower will move in"
    with test_tabs {
  play(() => {
    (bo, xi) = bo_and_xi()
    (tab, xis) = (bo.open_tab("/"), xi.open_tab("/"))
    xis.click("Give it up on Wed, Mar 3")
    expect warnings(xis) == [a1_is_closed]
    xis.click("Cancel")

    tab.click("Lend it on Wed, Mar 3")
    expect warnings(tab) == [goes_to_closed_space]
    tab.click("Lend it")
    expect parking(xi, 3) == "B1"
    wait(1s)
    tab.click("Come back on Wed, Mar 3")
    expect card(tab, 3) == is_next
  })
}

test "once the day has begun, someone in a closed space is ahead of nobody" with test_tabs {
  play(() => {
    ((bo, xi), yan) = (bo_and_xi(), borrower("yan"))
    tab = bo.open_tab("/")
    tab.click("Lend it on Mon, Mar 1")
    expect [bo, xi].map(it => parking(it, 1)) == ["away", "A1"]
    wait(1s)
    tab.click("Come back on Mon, Mar 1")
    expect parking(bo, 1) == "B1"

    request(yan, [1])
    wait(5s)
    expect card(yan.open_tab("/"), 1) == is_next
    tab.click("Lend it on Mon, Mar 1")
    expect warnings(tab) == [goes_to_line]
    tab.click("Lend it")
    expect parking(yan, 1) == "B1"
  })
}

test "Move warns of a closed space even when there's no day to move to" with test_tabs {
  play(() => {
    (bo, xi) = bo_and_xi()
    request(bo, [4])
    tab = xi.open_tab("/")
    tab.click("Move Wed, Mar 3")
    expect warnings(tab) == [a1_is_closed, "No other day has a free space."]
  })
}

test "planning several days says who gets an open space, and that nobody gets a closed one"
    with test_tabs {
  play(() => {
    tab = bo_and_xi().1.open_tab("/")
    tab.click("Plan several days")
    tab.click("I don't need a space")
    expect tab.texts(css("dialog [role=status]")) == [
      "An open space goes at once to anyone who is waiting or, until the day begins, is in a closed space. If you change your mind, you may have to wait. Nobody gets a closed space, and you can't have it back.",
    ]
  })
}

test "the board also says that a closed space's borrower goes first" with test_tabs {
  play(() => {
    ((_, xi), yan) = (bo_and_xi(), borrower("yan"))
    request(yan, [3])
    expect yan.open_tab("/board?date=2027-03-03").has_text(
      css("aside"),
      "Until the day begins, anyone in a closed space goes before borrowers.",
    )
  })
}

// ## Whatever is said comes true

// Zed has A1, which may be closed. Xi has C1, and its holder may be waiting for it. Yan may be in
// line. Bo is in B1, and has lent the 4th. Returns Bo, Cy, Xi, Yan and Zed.
fn any_full_day(day: Int, is_closed: Bool) -> List<TestClient> {
  (ann, bo, cy) = (holder("ann", "A1"), holder("bo", "B1"), holder("cy", "C1"))
  (xi, yan, zed) = (borrower("xi"), borrower("yan"), borrower("zed"))
  for (lender, driver) in [(ann, zed), (cy, xi)] {
    release(lender, [day])
    request(driver, [day])
  }

  release(bo, [4])
  if is_closed { close_space("A1") }
  for waiter in [yan, cy] {
    if each(false, true) { request(waiter, [day]) }
  }

  [bo, cy, xi, yan, zed]
}

fn has_space(standing: Str) -> Bool { standing is "A1" | "B1" | "C1" }

// Gives up a day through the page, and returns the warnings that came first.
fn give_up(person: TestClient, day: Int, button: Str) -> List<Text> {
  tab = person.open_tab("/")
  tab.click(css(".day:has(time[datetime='{march(day)}']) button", text: button))
  told = warnings(tab)
  if button == "Move" {
    tab.click(css("dialog time[datetime='{march(4)}']"))
  } else if not told.is_empty() {
    tab.click(button)
  }

  expect not has_space(parking(person, day))
  told
}

test "the warning before a space is given up says just who then gets it" with test_tabs {
  set_time_limit(3m)
  play(() => {
    (day, is_closed) = (each(1, 3), each(false, true))
    people = any_full_day(day, is_closed)
    (giver, button) = each((0, "Lend it"), (2, "Move"), (4, "Give it up"), (4, "Move"))
    before = people.map(it => parking(it, day))
    told = give_up(people[giver], day, button)

    after = people.map(it => parking(it, day))
    changed = [0, 1, 2, 3, 4].filter(i => has_space(after[i]) and after[i] != before[i])
    if is_closed and before[giver] == "A1" {
      expect told == [a1_is_closed] and changed.is_empty()
    } else if changed.any(i => before[i].starts_with("waiting")) {
      expect told == [goes_to_line]
    } else {
      expect told == if changed.is_empty() { [] } else { [goes_to_closed_space] }
    }
  })
}

test "whoever is told that they're next gets the next space, and nobody else in line does"
    with test_tabs {
  set_time_limit(2m)
  play(() => {
    day = each(1, 3)
    people = any_full_day(day, is_closed: each(false, true))
    waiters = people.filter(it => parking(it, day).starts_with("waiting"))
    cards = waiters.map(it => card(it.open_tab("/"), day))
    release(people[0], [day])
    for i, waiter in waiters {
      expect (cards[i] == is_next) == has_space(parking(waiter, day))
      if cards[i].starts_with("1st") { expect cards[i] == is_next or cards[i] == is_not_next }
    }
  })
}

// For a few seconds after midnight they haven't joined the line, but any change puts them in it.
test "someone whose standby is due counts as waiting" with test_tabs {
  play(() => {
    (ann, bo, xi, yan) = (holder("ann", "A1"), holder("bo", "B1"), borrower("xi"), borrower("yan"))
    release(ann, [3, 4])
    request(xi, [3])
    is_full = each(false, true)
    if not is_full { release(holder("cy", "C1"), [3]) }
    set_share(1)
    request(yan, [2, 3])
    wait_until(2, 0s)
    expect parking(yan, 3) == "standby"
    told = if each(false, true) { give_up(bo, 3, "Lend it") } else { give_up(xi, 3, "Move") }
    expect told == if is_full { [goes_to_line] } else { [] }
    expect has_space(parking(yan, 3))
  })
}
