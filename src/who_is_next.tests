// What people are told about who gets a space.
import test_tabs { BrowserTab, css }
import server/scenarios { TestClient, wait }
import ./main { play }
import ./scenes { borrower, card, close_space, holder, parking, release, request }

with scenarios

const a1_is_closed = "A1 is closed, so nobody will get it, and you can't have it back."
const goes_to_closed_space = "Someone in a closed space will get this one at once. If you change your mind, you'll have to wait for another."
const is_next = "1st in line: You're next for a space"
const is_not_next = "1st in line: Someone in a closed space goes first"

// Xi has A1 on the 1st and the 3rd, though it's closed. Bo holds B1, and has lent the 4th.
fn bo_and_xi() -> (TestClient, TestClient) {
  (ann, bo, xi) = (holder("ann", "A1"), holder("bo", "B1"), borrower("xi"))
  release(ann, [1, 3])
  request(xi, [1, 3])
  release(bo, [4])
  close_space("A1")
  (bo, xi)
}

// What the open dialog warns of, or "".
fn warning(tab: BrowserTab) -> Text { tab.texts(css("dialog p:not(.muted)")).join(" ") }

test "a closed space goes to nobody, and its borrower goes before the line" with test_tabs {
  play(() => {
    ((_, xi), yan) = (bo_and_xi(), borrower("yan"))
    request(yan, [3])
    (tab, yans) = (xi.open_tab("/"), yan.open_tab("/"))
    expect card(yans, 3) == is_not_next

    tab.click("Move Wed, Mar 3")
    expect warning(tab) == a1_is_closed
    tab.click("Cancel")
    tab.click("Give it up on Wed, Mar 3")
    expect warning(tab) == a1_is_closed
    tab.click("Give it up")
    wait(5s)
    expect parking(xi, 3) == "none" and card(yans, 3) == is_next
  })
}

test "with nobody in line, a lender is warned that a closed space's borrower will move in"
    with test_tabs {
  play(() => {
    (bo, xi) = bo_and_xi()
    (tab, xis) = (bo.open_tab("/"), xi.open_tab("/"))
    xis.click("Give it up on Wed, Mar 3")
    expect warning(xis) == a1_is_closed
    xis.click("Cancel")

    tab.click("Lend it on Wed, Mar 3")
    expect warning(tab) == goes_to_closed_space
    tab.click("Lend it")
    expect parking(xi, 3) == "B1"
    wait(1s)
    tab.click("Come back on Wed, Mar 3")
    expect card(tab, 3) == is_next
  })
}

test "once the day has begun, someone in a closed space is ahead of nobody" with test_tabs {
  play(() => {
    ((bo, xi), yan) = (bo_and_xi(), borrower("yan"))
    tab = bo.open_tab("/")
    tab.click("Lend it on Mon, Mar 1")
    expect [bo, xi].map(it => parking(it, 1)) == ["away", "A1"]
    wait(1s)
    tab.click("Come back on Mon, Mar 1")
    expect parking(bo, 1) == "B1"

    request(yan, [1])
    wait(5s)
    expect card(yan.open_tab("/"), 1) == is_next
    tab.click("Lend it on Mon, Mar 1")
    expect warning(tab).starts_with("Someone is waiting")
    tab.click("Lend it")
    expect parking(yan, 1) == "B1"
  })
}

test "planning several days says who gets an open space, and that nobody gets a closed one"
    with test_tabs {
  play(() => {
    tab = bo_and_xi().1.open_tab("/")
    tab.click("Plan several days")
    tab.click("I don't need a space")
    expect tab.texts(css("dialog [role=status]")) == [
      "An open space goes at once to anyone who is waiting or, until the day begins, is in a closed space. If you change your mind, you may have to wait. Nobody gets a closed space, and you can't have it back.",
    ]
  })
}
