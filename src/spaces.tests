// Adding a space, assigning it and labeling it. Closing it is in closed_spaces.tests.
import test_tabs { css }
import server/scenarios
import ./main { play }
import ./people
import ./scenes {
  add_form, add_space, assign_space, borrower, card, close_space, column, holder, invited,
  open_form, parking, release, request, signed_in, space_called,
}

with scenarios

test "a manager adds spaces, which are listed in the order of their numbers" with test_tabs {
  play(() => {
    (ann, tab) = (borrower("ann"), signed_in("admin").open_tab("/"))
    tab.click("Set up the spaces")
    tab.click("Add spaces")
    tab.type("Directions", "By the gate")
    tab.type("Holder", "an")
    tab.click(css("[role=option]", text: "ann (ann@example.com)"))
    for label in ["A10", "B1", "A2"] {
      tab.type("Label", label)
      tab.click("Add this space")
    }

    tab.type("Label", " a2 ")
    tab.click("Add this space")
    expect tab.is_visible("There's already a space called A2.")
    tab.click("Done")
    expect column(tab, 1) == ["A2", "A10", "B1"] and column(tab, 2) == ["", "ann", ""]
    expect column(tab, 4) == ["Open to all", "Assigned", "Open to all"]
    expect ann.open_tab("/").texts(css(".sign p"))[0] == "Your own space · By the gate"
    expect card(borrower("xi").open_tab("/"), 9) == "Not booked: 2 spaces free"
  })
}

test "a new holder waits for promised days, and the old one keeps today" with test_tabs {
  play(() => {
    (ann, bo, xi) = (holder("ann", "A1"), borrower("bo"), borrower("xi"))
    release(ann, [2, 3])
    request(xi, [2, 4])
    tab = open_form("A1", "Edit or assign")
    tab.type("Holder", "b")
    tab.click(css("[role=option]", text: "bo (bo@example.com)"))
    tab.click("Save")

    days = [1, 2, 3, 4, 5]
    expect days.map(day => parking(ann, day)) == ["A1", "none", "none", "none", "none"]
    expect days.map(day => parking(bo, day)) == ["waiting 1", "waiting 1", "A1", "A1", "A1"]
    expect days.map(day => parking(xi, day)) == ["none", "A1", "none", "waiting 1", "none"]
  })
}

test "a manager whose screen is out of date can't undo another's assignment" {
  play(() => {
    (admin, _, (bo, bo_id)) = (signed_in("admin"), holder("ann", "A1"), invited("bo"))
    seen = space_called("A1")
    assigning = Edit.of(seen.details, Details { ..seen.details, holder: bo_id })
    _ = admin.send(Server.spaces.update(seen.id, assigning))

    renaming = Edit.of(seen.details, Details { ..seen.details, label: "Z9" })
    expect admin.send(Server.spaces.update(seen.id, renaming)) fails e
      and e.code == "changed_elsewhere"
    expect admin.send(Server.spaces.close(Seen.of(seen))) fails e and e.code == "changed_elsewhere"
    expect admin.send(Server.spaces.reopen(seen.id, none)) fails e
      and e.message == "That space is already open."
    expect parking(bo, 2) == "A1"
  })
}

test "a space can't go to someone who has no account, or be assigned while it's closed" {
  play(() => {
    (admin, (_, left_id), (_, bo_id)) = (signed_in("admin"), invited("ann"), invited("bo"))
    admin.send(Server.people.set_disabled(left_id, true))
    for id in [left_id, "nobody"] {
      expect admin.send(Server.spaces.add(Details { label: "A1", holder: id })) fails e
        and e.message.contains("no longer has an account")
    }

    id = admin.send(Server.spaces.add(Details { label: "A1" }))
    close_space("A1")
    assigning = Edit.of(Details { label: "A1" }, Details { label: "A1", holder: bo_id })
    expect admin.send(Server.spaces.update(id, assigning)) fails e and e.message.contains("closed")
  })
}

test "clearing the holder opens a space to all" with test_tabs {
  play(() => {
    (ann, xi) = (holder("ann", "A1"), borrower("xi"))
    request(xi, [2])
    tab = open_form("A1", "Edit or assign")
    tab.type("Holder", "")
    tab.click("Save")
    expect column(tab, 4) == ["Open to all"]
      and parking(xi, 2) == "A1"
      and parking(ann, 2) == "none"
  })
}

test "a space that's assigned by mistake to someone in line can be given back" {
  play(() => {
    (ann, (xi, xi_id), yan) = (holder("ann", "A1"), invited("xi"), borrower("yan"))
    ann_id = space_called("A1").details.holder else panic("Ann holds it")
    request(yan, [2])
    request(xi, [2])
    assign_space("A1", xi_id)
    assign_space("A1", ann_id)
    expect [ann, yan].map(it => parking(it, 2)) == ["A1", "waiting 1"]
  })
}

// ## Labels and directions

test "a label has up to 12 characters, and directions up to 100" with test_tabs {
  play(() => {
    (admin, tab) = (signed_in("admin"), add_form("L".repeat(13)))
    tab.click("Add this space")
    expect tab.is_visible("Enter what's painted on it, in up to 12 characters.")
    tab.type("Label", "L".repeat(12))
    tab.type("Directions", "d".repeat(101))
    tab.click("Add this space")
    expect tab.is_visible("Keep the directions to 100 characters.")
    expect admin.send(Server.spaces.list()).is_empty()

    tab.type("Directions", "d".repeat(100))
    tab.click("Add this space")
    expect space_called("L".repeat(12)).details.directions == "d".repeat(100)
  })
}

// Adds a space with this label, or gives it to the first one. Returns "saved", or the reason why
// not.
fn try_label(label: Str, is_new: Bool) -> Text {
  admin = signed_in("admin")
  first = copy admin.send(Server.spaces.list())[0].space
  details = Details { label }
  {
    if is_new {
      _ = admin.send(Server.spaces.add(details))
    } else {
      _ = admin.send(Server.spaces.update(first.id, Edit.of(first.details, details)))
    }
  } catch refusal {
    return refusal.message
  }

  "saved"
}

const not_plain = "A label can't have a line break, a tab or another control character."

test "a label can have a space in it, but not a line break or a tab" {
  play(() => {
    add_space("A1")
    is_new = each(false, true)
    for label in ["A\n2", "A\t2"] { expect try_label(label, is_new) == not_plain }
    expect try_label("A 2", is_new) == "saved"
  })
}

test "every control character and line break is refused, wherever it is in a label" {
  play(() => {
    add_space("A1")
    is_new = each(false, true)
    for (first, last) in [(0, 0x1f), (0x7f, 0x9f), (0x2028, 0x202e), (0x2066, 0x2069)] {
      for code in first..=last {
        odd = Char.of(u32(code)) else panic("it's a character")
        for label in ["{odd}A2", "A{odd}2", "A2{odd}"] {
          expect try_label(label, is_new) == not_plain
        }
      }
    }

    for label in ["Süd-2", "駐車 2", "موقف\u{200c}۲", "🚗 2"] {
      expect try_label(label, is_new) == "saved"
    }
  })
}

test "a label that was saved with a line break can be kept, but not changed to another" {
  var db = State {}
  db.spaces.insert("a", state.Space { label: "A\n2" })
  save_label(edit db, "a", Details { label: "A\n2", directions: "By the gate" })
  expect db.space("a").directions == "By the gate"
  expect save_label(edit db, "a", Details { label: "A\n3" }) fails e
    and e.message.contains("line break")
}
