import calls { Edit }
import test_tabs { css }
import server/scenarios { checkpoint, wait }
import ./main { play }
import ./people
import ./scenes {
  add_space, assign_space, borrower, card, holder, invited, is_expected, lost_a1, mails_to,
  open_form, parking, release, request, sentences, signed_in, updates_of,
}

with scenarios

test "those who are served or moved are told, and nobody else is" with test_tabs {
  play(() => {
    (ann, bo, xi, yan) = (holder("ann", "A1"), holder("bo", "B1"), borrower("xi"), borrower("yan"))
    release(ann, [2])
    request(xi, [2, 3])
    request(yan, [2])
    request(ann, [2])
    release(bo, [3, 2])
    expect sentences(ann)
      == ["Your turn has come for Tue, Mar 2. Park in A1.", "You now hold A1.", is_expected]
    expect sentences(xi) == [
      "You've been moved on Tue, Mar 2. Park in B1 instead of A1.",
      "Your turn has come for Wed, Mar 3. Park in B1.",
    ]
    expect sentences(bo) == ["You now hold B1.", is_expected] and sentences(yan).is_empty()
  })
}

test "a new holder is warned of the days when the space isn't theirs yet" with test_tabs {
  play(() => {
    (ann, (bo, bo_id)) = (holder("ann", "A1"), invited("bo"))
    release(ann, [2, 3])
    request(borrower("xi"), [2])
    release(holder("cy", "C1"), [1])
    request(bo, [1])
    assign_space("A1", bo_id)
    expect sentences(ann)[0] == lost_a1
    expect sentences(bo) == [
      "You now hold A1.",
      is_expected,
      "On Mon, Mar 1, you still park in C1.",
      "Someone else has it on Tue, Mar 2, so you're in line that day.",
    ]
  })
}

test "a new label shows on the calendar, but gives no update and changes none" with test_tabs {
  play(() => {
    (ann, xi) = (holder("ann", "A1"), borrower("xi"))
    request(xi, [3])
    release(ann, [3])
    earlier = updates_of(ann)
    tab = open_form("A1", "Edit or assign")
    tab.type("Label", "Z9")
    tab.click("Save")
    expect card(xi.open_tab("/"), 3) == "Park in Z9: ann's space"
    expect sentences(xi) == ["Your turn has come for Wed, Mar 3. Park in A1."]
    expect updates_of(ann) == earlier
  })
}

test "marking updates as read leaves one that came later" with test_tabs {
  play(() => {
    (ann, xi) = (holder("ann", "A1"), borrower("xi"))
    request(xi, [2, 3, 4])
    release(ann, [2])
    seen_id = copy xi.send(Server.updates.list())[0].id
    for day in [3, 4] { release(ann, [day]) }
    xi.send(Server.updates.mark_read(seen_id))

    tab = xi.open_tab("/updates")
    expect tab.texts(css("nav .new-count")) == ["2"] and tab.count(css("main .badge")) == 2
    tab.click("Mark all as read")
    expect tab.count(css("nav .new-count")) == 0 and tab.count(css("main .badge")) == 0
  })
}

const ask_again = "Your account was closed, and is open again. Your coming days, your turns in line and any space that you held were given up, so you need to ask again."

test "someone whose account is reopened is told once that their days are gone" with test_tabs {
  play(() => {
    (admin, ann) = (signed_in("admin"), holder("ann", "A1"))
    ((xi, xi_id), yan) = (invited("xi"), borrower("yan"))
    release(ann, [2])
    for person in [xi, yan] { request(person, [2]) }
    since = checkpoint()
    for is_closed in [true, false, false] {
      admin.send(Server.people.set_disabled(xi_id, is_closed))
    }

    wait(1m)
    expect parking(yan, 2) == "A1" and parking(signed_in("xi"), 2) == "none"
    expect sentences(signed_in("xi")) == [ask_again]
    expect mails_to("xi", since) == ["{ask_again} You don't hold a space of your own."]
  })
}

// Xi is a holder, a borrower who was told to park in A1, or someone who is still in line.
test "however an account is closed and reopened, each return gives one update and one email"
    with test_tabs {
  play(() => {
    (admin, ann, (xi, xi_id)) = (signed_in("admin"), holder("ann", "A1"), invited("xi"))
    request(xi, [2])
    standing = each("holder", "borrower", "waiting")
    if standing == "borrower" { release(ann, [2]) }
    if standing == "holder" { add_space("B1", holder_id: xi_id) }

    since = checkpoint()
    var was_closed = false, returns = 0
    for is_closed in [each(false, true), each(false, true), each(false, true), false] {
      admin.send(Server.people.set_disabled(xi_id, is_closed))
      if was_closed and not is_closed { returns += 1 }
      was_closed = is_closed
      wait(1m)
    }

    told = sentences(signed_in("xi"))
    expect (told.first() == ask_again) == (parking(signed_in("xi"), 2) == "none")
    expect told.count(sentence => sentence == ask_again) == returns
    expect mails_to("xi", since).count(mail => mail.contains(ask_again)) == returns
  })
}
