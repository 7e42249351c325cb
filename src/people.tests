import test_tabs { css }
import server/scenarios { anonymous, checkpoint }
import ./main { play }
import ./people
import ./reset
import ./scenes {
  add_space, borrower, holder, id_of, invited, mailed_code, parking, release, request, signed_in,
  space_called,
}
import ./updates

test "an admin invites someone as a manager, demotes them, and disables them"
    with scenarios, test_tabs {
  play(() => {
    (office, since) = (signed_in("admin").open_tab("/account"), checkpoint())
    office.click("People")
    office.click("Invite people")
    office.type("Their name", "ann")
    office.type("Their email", "ann@example.com")
    office.type("Their role", "manager")
    office.click("Send invitation")
    office.click("Done")
    expect office.texts(css("tbody .badge")) == ["Active", "Invited"]
    anonymous().send(Server.reset.set_password(mailed_code("ann", since), "a-password"))

    ann = signed_in("ann")
    expect ann.send(Server.people.list()).size == 2
    office.click("Change ann@example.com")
    office.click("Make coworker")
    expect ann.send(Server.people.list()) fails e and e.kind is :forbidden
    office.click("Change ann@example.com")
    office.click("Close account")
    office.click("Close their account")
    expect office.texts(css("tbody .badge")) == ["Active", "Closed"]
    expect ann.send(Server.people.list()) fails e and e.kind is :signed_out
  })
}

test "a manager can't give a role, or change their equals or an admin" with scenarios {
  play(() => {
    ((ann, _), _) = (invited("ann", :manager), invited("bo", :manager))
    inviting = Server.people.invite("cy", "cy@example.com", :manager)
    expect ann.send(inviting) fails e and e.kind is :forbidden
    for person in ann.send(Server.people.list()) {
      expect ann.send(Server.people.set_disabled(person.id, true)) fails e and e.kind is :forbidden
    }
  })
}

test "an admin can disable another, even the first, but not themselves" with scenarios {
  play(() => {
    ((ann, ann_id), first) = (invited("ann", :admin), signed_in("admin"))
    ann.send(Server.people.set_disabled(id_of(ann, "admin"), true))
    expect first.send(Server.people.list()) fails e and e.kind is :signed_out
    expect ann.send(Server.people.set_disabled(ann_id, true)) fails e and e.kind is :forbidden
  })
}

test "closing an account frees its later bookings and its turns, but not today's space"
    with scenarios {
  play(() => {
    (admin, ann) = (signed_in("admin"), holder("ann", "A1"))
    (xi, yan, zoe) = (borrower("xi"), borrower("yan"), borrower("zoe"))
    release(ann, [1, 2])
    for person in [xi, yan, copy zoe] { request(person, [1, 2]) }
    for name in ["xi", "yan"] {
      admin.send(Server.people.set_disabled(id_of(admin, name), true))
    }

    expect parking(zoe, 1) == "waiting 1" and parking(zoe, 2) == "A1"
  })
}

test "closing a holder's account closes their space, and promises it to nobody" with scenarios {
  play(() => {
    (admin, _, xi) = (signed_in("admin"), holder("ann", "A1"), borrower("xi"))
    request(xi, [2, 3, 4, 5])
    admin.send(Server.people.set_disabled(id_of(admin, "ann"), true))
    for day in 2..=5 { expect parking(xi, day) == "waiting 1" }
    expect xi.send(Server.updates.list()).is_empty()
    expect space_called("A1").is_closed
  })
}

test "when a holder leaves, their borrowers stay and nobody else gets their space" with scenarios {
  play(() => {
    (admin, ann, xi) = (signed_in("admin"), holder("ann", "A1"), borrower("xi"))
    release(ann, [2])
    request(xi, [2, 3])
    request(ann, [2])
    admin.send(Server.people.set_disabled(id_of(admin, "ann"), true))
    request(xi, [4])
    expect [2, 3, 4].map(day => parking(xi, day)) == ["A1", "waiting 1", "waiting 1"]
  })
}

test "withdrawing an invitation closes the space that was assigned to it" with scenarios {
  play(() => {
    admin = signed_in("admin")
    admin.send(Server.people.invite("ann", "ann@example.com", :coworker))
    add_space("A1", holder_id: id_of(admin, "ann"))
    request(admin, [2])
    admin.send(Server.people.withdraw(id_of(admin, "ann")))
    expect parking(admin, 2) == "waiting 1" and space_called("A1").is_closed
  })
}

test "the manager is told first that a holder's space will be closed" with scenarios, test_tabs {
  play(() => {
    admin = signed_in("admin")
    (has_joined, choice, answer) = each(
      (true, "Close account", "Close their account"),
      (false, "Withdraw invitation", "Withdraw their invitation"),
    )
    if has_joined {
      _ = invited("ann")
    } else {
      admin.send(Server.people.invite("ann", "ann@example.com", :coworker))
    }

    add_space("A1", holder_id: id_of(admin, "ann"))
    tab = admin.open_tab("/people")
    for button in ["Cancel", answer] {
      tab.click("Change ann@example.com")
      tab.click(choice)
      expect tab.has_text(css("dialog"), "Their space, A1, will be closed")
      tab.click(button)
      expect space_called("A1").is_closed == (button == answer)
    }
  })
}

test "an invitation that has no space is withdrawn without a question" with scenarios, test_tabs {
  play(() => {
    admin = signed_in("admin")
    admin.send(Server.people.invite("ann", "ann@example.com", :coworker))
    tab = admin.open_tab("/people")
    tab.click("Change ann@example.com")
    tab.click("Withdraw invitation")
    expect tab.texts(css("tbody .badge")) == ["Active"]
  })
}
