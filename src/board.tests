import calls { Edit }
import test_tabs { css }
import server/scenarios { anonymous, wait }
import ./account { UserName }
import ./main { play }
import ./people
import ./scenes {
  add_space, borrower, close_space, holder, id_of, march, release, request, set_share, signed_in,
}
import ./spaces { Details }

with scenarios

test "the board shows who is in each space, and the line in its order" with test_tabs {
  play(() => {
    (ann, bo, _) = (holder("ann", "A10"), holder("bo", "A2"), holder("cy", "C1"))
    (xi, yan, zoe) = (borrower("xi"), borrower("yan"), borrower("zoe"))
    release(ann, [2, 3])
    release(bo, [3])
    for person in [xi, zoe, copy yan, ann] { request(person, [2]) }

    tab = yan.open_tab("/board")
    expect tab.texts(css(".stats dd")) == ["3", "0", "0", "0"] and tab.is_disabled("Previous day")

    tab.click("Next day")
    expect tab.texts(css(".stats dd")) == ["2", "1", "0", "3"]
    expect tab.texts(css(".bay b")) == ["A2", "A10", "C1"]
    expect tab.texts(css(".bay strong")) == ["bo", "xi", "cy"]
    expect tab.texts(css(".bay small")) == ["Own space", "From ann", "Own space"]
    expect tab.texts(css("aside li div > *")) == ["ann", "Holder coming back", "zoe", "You"]

    request(yan, [3])
    tab.type("Day", "2027-03-03")
    expect tab.texts(css(".stats dd")) == ["1", "1", "1", "0"]
    expect tab.texts(css(".bay strong")) == ["Free", "You", "cy"]
    tab.type("Find a person or a space", "ann")
    expect tab.texts(css(".bay b")) == ["A10"]
  })
}

test "the board names those on standby under the line, alphabetically" with test_tabs {
  play(() => {
    set_share(1)
    (zoe, ed, al) = (borrower("zoe"), borrower("ed"), borrower("al"))
    _ = zoe.send(Server.account.rename(Edit<UserName>.of("zoe", "Zoe")))
    for person in [zoe, copy ed, al] { request(person, [3, 4]) }
    request(borrower("xi"), [4])

    tab = ed.open_tab("/board?date=2027-03-04")
    expect tab.texts(css("aside h2")) == ["The line", "On standby"]
    expect tab.texts(css("aside ol li div")) == ["xi"] and tab.texts(css(".stats dd"))[3] == "1"
    expect tab.texts(css("aside ul li")) == ["al", "ed (you)", "Zoe"]
    tab.click("Previous day")
    expect tab.texts(css("aside h2")) == ["The line"]
  })
}

test "the board is for coworkers, and doesn't show the past" with test_tabs {
  play(() => {
    expect anonymous().send(Server.board.on_day(none)) fails e and e.kind is :signed_out
    tab = borrower("xi").open_tab("/board?date=2027-02-26")
    expect tab.value("Day") == "2027-03-01"
    expect tab.is_visible("Facilities hasn't opened any spaces yet.")
  })
}

test "a link to a day that's too far ahead shows the last one that can be planned" with test_tabs {
  play(() => {
    tab = borrower("xi").open_tab("/board?date=2027-12-25")
    expect tab.value("Day") == "2027-05-30" and tab.has_text(css("hgroup"), "May 30")
  })
}

test "a closed space is on the board only while someone parks in it" {
  play(() => {
    ann = holder("ann", "A1")
    release(ann, [2])
    request(borrower("xi"), [2])
    close_space("A1")
    expect ann.send(Server.board.on_day(march(2))).bays.map(bay => bay.driver else "") == ["xi"]
    expect ann.send(Server.board.on_day(march(3))).bays.is_empty()
  })
}

test "someone whose invitation is withdrawn is on today's board, and on no later one"
    with test_tabs {
  play(() => {
    admin = signed_in("admin")
    admin.send(Server.people.invite("bo", "bo@example.com", :coworker))
    add_space("B1", holder_id: id_of(admin, "bo"))
    admin.send(Server.people.withdraw(id_of(admin, "bo")))

    tab = admin.open_tab("/board")
    expect tab.texts(css(".bay :is(b, strong, small)")) == ["B1", "A former coworker", "No holder"]
    tab.type("Find a person or a space", "zzz")
    expect tab.is_visible("No space or driver matches that.") and tab.count(css(".bay")) == 0
    expect admin.open_tab("/board?date=2027-03-02").count(css(".bay")) == 0
  })
}

test "a space's directions can be read with only a keyboard" with test_tabs {
  play(() => {
    admin = signed_in("admin")
    _ = admin.send(Server.spaces.add(Details { label: "A1", directions: "By the gate" }))
    tab = admin.open_tab("/board")
    tab.press_in("Find a person or a space", "tab")
    wait(1s)
    expect tab.is_visible("By the gate")
  })
}

// The markup check doesn't look for this.
test "on every screen, the keyboard can reach whatever has a tooltip" with test_tabs {
  play(() => {
    admin = signed_in("admin")
    _ = admin.send(Server.spaces.add(Details { label: "A1", directions: "By the gate" }))
    request(admin, [1, 3])
    tab = admin.open_tab(each("/", "/board", "/updates", "/spaces", "/people", "/account"))
    expect tab.count(css("[data-tip]:not(button, a[href], [tabindex='0'])")) == 0
  })
}
