// Closing a space, who leaves it first, and reopening it.
import test_tabs
import server/scenarios { wait }
import ./board
import ./main { play }
import ./people
import ./scenes {
  add_space, borrower, choose_holder, close_space, column, holder, invited, labels_open_to_all,
  march, open_form, parking, release, request, signed_in, space_called, warning_about, warnings,
}
import ./spaces
import ./updates

with scenarios

test "closing a space strands nobody, and the manager sees how long it's needed" with test_tabs {
  play(() => {
    (ann, xi) = (holder("ann", "A1"), borrower("xi"))
    release(ann, [2, 3, 4])
    request(xi, [2, 3])
    release(holder("bo", "B1"), [3])
    tab = open_form("A1", "Close")
    tab.click("Close the space")
    request(xi, [4])
    expect [2, 3, 4].map(day => parking(xi, day)) == ["A1", "B1", "waiting 1"]
    expect column(tab, 4) == ["Closed In use until Tue, Mar 2", "Assigned"]

    tab.click("Change A1")
    tab.click("Reopen")
    tab.click("Reopen the space")
    expect parking(xi, 4) == "A1" and parking(ann, 5) == "none"
  })
}

// ## Who leaves a closed space first

test "until the day begins, a closed space's borrower moves before the line is served" {
  play(() => {
    (ann, bo, xi, yan) = (holder("ann", "A1"), holder("bo", "A2"), borrower("xi"), borrower("yan"))
    release(ann, [1, 2])
    for person in [xi, yan] { request(person, [1, 2]) }
    close_space("A1")
    release(bo, [1, 2])
    expect [xi, yan].map(it => parking(it, 2)) == ["A2", "waiting 1"]
    expect [xi, yan].map(it => parking(it, 1)) == ["A1", "A2"]
    expect xi.send(Server.updates.list())[0].events == [:moved(march(2), "A1", "A2")]
  })
}

test "borrowers leave closed spaces in the order they asked" {
  play(() => {
    (ann, bo, cy) = (holder("ann", "A1"), holder("bo", "A2"), holder("cy", "A3"))
    (xi, yan, zed) = (borrower("xi"), borrower("yan"), borrower("zed"))
    release(bo, [2])
    request(xi, [2])
    release(ann, [2])
    for person in [yan, zed] { request(person, [2]) }
    for label in ["A1", "A2"] { close_space(label) }
    release(cy, [2])
    expect [xi, yan, zed].map(it => parking(it, 2)) == ["A3", "A1", "waiting 1"]
  })
}

test "a closed space's borrower who is given a space gets it ahead of waiting borrowers" {
  play(() => {
    (ann, (xi, xi_id), yan) = (holder("ann", "A1"), invited("xi"), borrower("yan"))
    release(ann, [2])
    request(xi, [2])
    request(yan, [2])
    close_space("A1")
    add_space("B1", holder_id: xi_id)
    expect [xi, yan].map(it => parking(it, 2)) == ["B1", "waiting 1"]
  })
}

// ## Reopening

test "a space that's closed and reopened for its holder is theirs again" with test_tabs {
  play(() => {
    (ann, xi) = (holder("ann", "A1"), borrower("xi"))
    request(xi, [2])
    close_space("A1")
    tab = open_form("A1", "Reopen")
    expect parking(xi, 2) == "waiting 1"
    choose_holder(tab, "ann")
    tab.click("Reopen the space")
    expect [ann, xi].map(it => parking(it, 2)) == ["A1", "waiting 1"]
  })
}

fn hand_over_to(holder_id: Str) {
  (admin, space) = (signed_in("admin"), space_called("A1"))
  admin.send(Server.people.set_disabled(space.details.holder else panic("it's held"), true))
  admin.send(Server.spaces.reopen(space.id, Text(holder_id)))
}

test "a leaver's space is handed over, and the line goes on waiting" {
  play(() => {
    (_, (bo, bo_id), xi) = (holder("ann", "A1"), invited("bo"), borrower("xi"))
    request(xi, [2, 3, 4, 5])
    hand_over_to(bo_id)
    for day in 2..=5 {
      expect [bo, xi].map(it => parking(it, day)) == ["A1", "waiting 1"]
    }

    expect parking(bo, 1) == "waiting 1" and parking(bo, 8) == "A1"
    expect bo.send(Server.board.on_day(none)).bays[0].driver == "ann"
  })
}

test "a day that the leaver had lent stays with its borrower" {
  play(() => {
    (ann, (bo, bo_id), xi) = (holder("ann", "A1"), invited("bo"), borrower("xi"))
    release(ann, [3])
    request(xi, [2, 3])
    hand_over_to(bo_id)
    expect [2, 3].map(day => parking(bo, day)) == ["A1", "waiting 1"]
    expect [2, 3].map(day => parking(xi, day)) == ["waiting 1", "A1"]
  })
}

test "a holder who was already waiting goes before a reopened space's new holder" {
  play(() => {
    (_, cy, (bo, bo_id)) = (holder("ann", "A1"), holder("cy", "C1"), invited("bo"))
    (xi, yan) = (borrower("xi"), borrower("yan"))
    release(cy, [2])
    for person in [xi, yan, cy] { request(person, [2]) }
    hand_over_to(bo_id)
    expect [cy, xi, bo, yan].map(it => parking(it, 2)) == ["C1", "A1", "waiting 1", "waiting 2"]
  })
}

test "a space isn't reopened for someone who has no account, or if it's open" with test_tabs {
  play(() => {
    (admin, _, (_, cy_id)) = (signed_in("admin"), holder("ann", "A1"), invited("cy"))
    xi = borrower("xi")
    request(xi, [2])
    close_space("A1")
    admin.send(Server.people.set_disabled(cy_id, true))
    for id in [cy_id, "nobody"] {
      expect admin.send(Server.spaces.reopen(space_called("A1").id, id)) fails e
        and e.message.contains("no longer has an account")
    }

    expect space_called("A1").is_closed and parking(xi, 2) == "waiting 1"
    (tab, late_tab) = (open_form("A1", "Reopen"), open_form("A1", "Reopen"))
    expect warnings(tab) == [warning_about("A1")]
    tab.click("Reopen the space")
    expect parking(xi, 2) == "A1"

    choose_holder(late_tab, "ann")
    late_tab.click("Reopen the space")
    expect late_tab.is_visible("That space is already open.")
    expect labels_open_to_all() == ["A1"]
  })
}

test "of two managers who reopen a space at once, one is refused" with test_tabs {
  play(() => {
    (ann, bo, xi) = (holder("ann", "A1"), borrower("bo"), borrower("xi"))
    request(xi, [2])
    close_space("A1")
    tabs = [open_form("A1", "Reopen"), open_form("A1", "Reopen")]
    for i, name in ["ann", "bo"] { choose_holder(tabs[i], name) }
    for tab in tabs {
      tab.set_network(:late_request(each(2s, 3s)))
      tab.click("Reopen the space")
    }

    wait(10s)
    expect [ann, bo, xi].map(it => parking(it, 2)).sorted() == ["A1", "none", "waiting 1"]
    for i, person in [ann, bo] {
      expect tabs[i].is_visible("That space is already open.") == (parking(person, 2) == "none")
    }
  })
}
