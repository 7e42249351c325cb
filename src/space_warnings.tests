// The warnings on the forms that add, edit, close and reopen a space.
import test_tabs { css }
import server/scenarios { TestClient, wait }
import ./main { play }
import ./plans
import ./scenes {
  add_form, add_space, assign_space, borrower, choose_holder, close_space, holder, invited,
  is_expected, labels_open_to_all, lost_a1, open_form, parking, release, request, sentences,
  set_share, signed_in, updates_of, warning_about, warnings,
}
import ./spaces

with scenarios

// ## A space that would have no holder

test "adding a space for a holder warns that their old one goes to the line" with test_tabs {
  play(() => {
    (ann, xi) = (holder("ann", "A1"), borrower("xi"))
    request(xi, [2])
    tab = add_form("B1")
    choose_holder(tab, "ann")
    expect warnings(tab) == [warning_about("A1")]
    tab.click("Add this space")
    expect [ann, xi].map(it => parking(it, 2)) == ["B1", "A1"]
  })
}

// Ann and Bo hold A1 and B1, and Cy holds nothing. C1 is closed. Yan has booked U1, which has no
// holder, and Xi is in line.
test "each form warns just when it will give a space to the line, and names that space"
    with test_tabs {
  set_time_limit(120s)
  play(() => {
    _ = (holder("ann", "A1"), holder("bo", "B1"), borrower("cy"))
    (xi, yan) = (borrower("xi"), borrower("yan"))
    for label in ["C1", "U1"] { add_space(label) }
    close_space("C1")
    request(yan, [2])
    request(xi, [2])

    (label, opener, save) = each(
      ("N1", "Add spaces", "Add this space"),
      ("A1", "Edit or assign", "Save"),
      ("U1", "Edit or assign", "Save"),
      ("C1", "Reopen", "Reopen the space"),
    )
    tab = if opener == "Add spaces" { add_form(label) } else { open_form(label, opener) }
    expect parking(xi, 2) == "waiting 1"
    name = each("", "ann", "bo", "cy")
    choose_holder(tab, name)
    shown = warnings(tab)
    tab.click(save)

    if parking(xi, 2).starts_with("waiting") {
      expect shown.is_empty()
      expect labels_open_to_all().size == if label == "U1" and name == "cy" { 0 } else { 1 }
    } else {
      expect shown == [warning_about(parking(xi, 2))] and labels_open_to_all().size == 2
    }
  })
}

test "the warning follows another manager's assignment while the form is open" with test_tabs {
  play(() => {
    (_, (_, bo_id)) = (holder("ann", "A1"), invited("bo"))
    tab = add_form("B1")
    choose_holder(tab, "bo")
    assign_space("A1", bo_id)
    wait(5s)
    expect warnings(tab) == [warning_about("A1")]
  })
}

test "while a closed space is in use, the warning adds that its borrower goes first"
    with test_tabs {
  play(() => {
    (ann, xi, yan) = (holder("ann", "A1"), borrower("xi"), borrower("yan"))
    release(ann, [1, 3])
    request(xi, [1, 3])
    close_space("A1")
    request(yan, [3])
    tab = add_form("C1")
    expect warnings(tab) == [
      "{warning_about("C1")} Until a day begins, anyone in a closed space goes before borrowers in line.",
    ]
    tab.click("Add this space")
    expect [xi, yan].map(it => parking(it, 3)) == ["C1", "waiting 1"]
  })
}

// ## Plans that a change of holder would cost
// schedule.tests also counts the lent days after random steps.

const not_saved = "There's a new warning, so nothing was saved. Read it, and try again."

fn forgets(name: Str, count: Str) -> Text {
  "{name} will be left with no space of their own, and has lent {count}, which will be forgotten."
}

fn risks(name: Str, count: Str) -> Text {
  "{name} is in line or on standby on {count}. Giving the space back may not restore that."
}

test "giving a space to the wrong person and back is warned of, and both are told what's gone"
    with test_tabs {
  play(() => {
    (ann, xi, yan) = (holder("ann", "A1"), borrower("xi"), borrower("yan"))
    release(ann, [8, 9, 10, 11, 12])
    request(xi, [3])
    request(yan, [3, 9])
    tab = open_form("A1", "Edit or assign")
    choose_holder(tab, "xi")
    expect warnings(tab) == [forgets("ann", "5 days"), risks("xi", "1 day")]
    tab.click("Save")

    undoing = open_form("A1", "Edit or assign")
    choose_holder(undoing, "ann")
    expect warnings(undoing).is_empty()
    undoing.click("Save")
    expect [ann, yan, xi].map(it => parking(it, 3)) == ["A1", "waiting 1", "none"]
    expect [8, 9].map(day => parking(ann, day)) == ["A1", "waiting 1"]
    expect sentences(ann)[..2] == ["You now hold A1.", is_expected]
    expect sentences(xi)[0] == lost_a1
  })
}

test "a trade or new directions lose nothing, and a form that's cancelled changes nothing"
    with test_tabs {
  play(() => {
    (ann, bo, xi) = (holder("ann", "A1"), holder("bo", "B1"), borrower("xi"))
    release(ann, [8])
    release(bo, [9])
    set_share(1)
    request(xi, [3, 4])
    listed = signed_in("admin").send(Server.spaces.list())

    for name in ["bo", ""] {
      tab = open_form("A1", "Edit or assign")
      tab.type("Directions", "By the gate")
      expect warnings(tab).is_empty()
      choose_holder(tab, name)
      expected: List<Text> = if name == "" {
        [forgets("ann", "1 day"), warning_about("A1")]
      } else {
        []
      }

      expect warnings(tab) == expected and tab.count(css("dialog .warning")) == expected.size
      tab.click("Cancel")
    }

    adding = add_form("C1")
    choose_holder(adding, "xi")
    expect warnings(adding) == [risks("xi", "2 days")]
    adding.click("Done")
    expect signed_in("admin").send(Server.spaces.list()) == listed
    expect [parking(ann, 8), parking(bo, 9), parking(xi, 3), parking(xi, 4)]
      == ["away", "away", "waiting 1", "standby"]
  })
}

// ## Nothing is lost without a word

data Outlook { is_holder: Bool, lent: Int, in_line_or_on_standby: Int }

// Counts what someone's own calendar shows, from today on.
fn outlook(person: TestClient) -> Outlook {
  mine = person.send(Server.plans.mine(0))
  Outlook {
    is_holder: mine.own_space is not none,
    lent: mine.days.count(day => day.standing is :away(_)),
    in_line_or_on_standby: mine.days.count(day => day.standing is :waiting(_) | :standby(_)),
  }
}

// It's March 2. Ann, Bo and Cy hold A1, B1 and C1, U1 has no holder, and Z1 is closed. Ann lent
// yesterday, today and the 8th. Bo has lent the 9th, and is in line on the 10th. Xi was in line
// yesterday, has a space today, is in line tomorrow and is on standby for the 4th.
fn office_with_plans() -> List<(Text, TestClient)> {
  (ann, bo, cy) = (holder("ann", "A1"), holder("bo", "B1"), holder("cy", "C1"))
  (xi, yan, zed) = (borrower("xi"), borrower("yan"), borrower("zed"))
  for label in ["U1", "Z1"] { add_space(label) }

  close_space("Z1")
  release(ann, [1, 2, 8])
  release(bo, [9, 10])
  request(yan, [1, 3, 10])
  request(zed, [1, 10])
  request(bo, [10])
  request(xi, [1, 2, 3])
  set_share(1)
  request(xi, [4])
  wait(24h)
  expect outlook(ann).lent == 2 and outlook(bo).in_line_or_on_standby == 1
  expect outlook(xi).in_line_or_on_standby == 2
  [("ann", ann), ("bo", bo), ("cy", cy), ("xi", xi), ("yan", yan)]
}

fn days(count: Int) -> Text { count.with_noun("day", "days") }

test "each form warns of just the plans that saving it puts at risk, and new holders are told"
    with test_tabs {
  set_time_limit(3m)
  play(() => {
    people = office_with_plans()
    (label, opener, save) = each(
      ("N1", "Add spaces", "Add this space"),
      ("A1", "Edit or assign", "Save"),
      ("C1", "Edit or assign", "Save"),
      ("U1", "Edit or assign", "Save"),
      ("Z1", "Reopen", "Reopen the space"),
    )
    tab = if opener == "Add spaces" { add_form(label) } else { open_form(label, opener) }
    choose_holder(tab, each("", "ann", "bo", "xi", "yan"))
    shown = warnings(tab).filter(it => not it.contains("will have no holder"))
    before = people.map(((_, person)) => (outlook(person), updates_of(person).size))
    tab.click(save)

    var expected = List<Text>()
    for i, (name, person) in people {
      ((was, update_count), now) = (before[i], outlook(person))
      is_new_holder = now.is_holder and not was.is_holder
      if now.lent < was.lent { expected.push(forgets(name, days(was.lent - now.lent))) }
      if is_new_holder and was.in_line_or_on_standby > 0 {
        expected.push(risks(name, days(was.in_line_or_on_standby)))
      }

      if updates_of(person).size > update_count {
        newest = person.open_tab("/updates").texts(css("main li:first-child p"))
        expect newest.has(is_expected) == is_new_holder
        expect newest.any(it => it.ends_with("may be gone."))
          == (was.is_holder and not now.is_holder)
      } else {
        expect now.is_holder == was.is_holder
      }
    }

    expect shown == expected
  })
}

test "plans that are made while the form is on its way aren't lost before the manager is warned"
    with test_tabs {
  play(() => {
    (ann, xi, _) = (holder("ann", "A1"), borrower("xi"), holder("bo", "B1"))
    close_space("B1")
    (tab, save, is_lending) = match each(0..4) {
      0 => (open_form("A1", "Edit or assign"), "Save", true)
      1 => (open_form("A1", "Edit or assign"), "Save", false)
      2 => (open_form("B1", "Reopen"), "Reopen the space", false)
      else => (add_form("C1"), "Add this space", false)
    }

    choose_holder(tab, "xi")
    tab.set_network(:late_request(2s))
    tab.click(save)
    if is_lending { release(ann, [8]) } else { request(xi, [8]) }
    tab.set_network(:ok)
    wait(10s)
    expect outlook(ann).is_holder and not outlook(xi).is_holder
    expect warnings(tab)
      == [if is_lending { forgets("ann", "1 day") } else { risks("xi", "1 day") }, not_saved]
    tab.click(save)
    expect outlook(xi).is_holder
  })
}

test "a save is refused if the count has changed, even to fewer days, and the next goes through"
    with test_tabs {
  play(() => {
    (ann, xi) = (holder("ann", "A1"), borrower("xi"))
    release(ann, [8, 9])
    tab = open_form("A1", "Edit or assign")
    choose_holder(tab, "xi")
    expect warnings(tab) == [forgets("ann", "2 days")]
    tab.set_network(:late_request(2s))
    tab.click("Save")
    request(ann, [9])
    tab.set_network(:ok)
    wait(10s)
    expect outlook(ann).is_holder and warnings(tab) == [forgets("ann", "1 day"), not_saved]
    tab.click("Save")
    expect parking(xi, 8) == "A1"
  })
}

test "closing a space or its holder's account warns that lent days are forgotten too"
    with test_tabs {
  play(() => {
    release(holder("ann", "A1"), [8])
    (address, menu, item) = each(
      ("/spaces", "Change A1", "Close"),
      ("/people", "Change ann@example.com", "Close account"),
    )
    tab = signed_in("admin").open_tab(address)
    tab.click(menu)
    tab.click(item)
    expect tab.has_text(css("dialog"), "Any days that they've lent will be forgotten.")
  })
}
