// What a manager is warned of before a space's holder changes, and what the holders are told after.
import test_tabs { BrowserTab, css }
import server/scenarios
import ./account { signed_in }
import ./main { play }
import ./scenes {
  borrower, choose_holder, holder, open_form, parking, release, request, set_share, warning_about,
  warnings,
}
import ./spaces
import ./updates { sentences }

with scenarios

fn forgets(name: Str, days: Str) -> Text {
  "{name} will be left with no space, and has lent {days}, which will be forgotten."
}

fn risks(name: Str, days: Str) -> Text {
  "{name} is in line or on standby on {days}. Giving the space back may not restore that."
}

const is_expected = "You're expected every day, so you must lend any days that you'll be away. Any days that you lent before need lending again."
const lost_a1 = "You no longer hold A1. Book the days that you drive. Check your days, since turns in line and standbys may be gone."

fn add_form(label: Str) -> BrowserTab {
  tab = signed_in("admin").open_tab("/spaces")
  tab.click("Add spaces")
  tab.type("Label", label)
  tab
}

test "giving a space to the wrong person and back is warned of, and both are told what's gone"
    with test_tabs {
  play(() => {
    (ann, xi, yan) = (holder("ann", "A1"), borrower("xi"), borrower("yan"))
    release(ann, [8, 9, 10, 11, 12])
    request(xi, [3])
    request(yan, [3, 9])
    tab = open_form("A1", "Edit or assign")
    choose_holder(tab, "xi")
    expect warnings(tab) == [forgets("ann", "5 days"), risks("xi", "1 day")]
    tab.click("Save")

    undoing = open_form("A1", "Edit or assign")
    choose_holder(undoing, "ann")
    expect warnings(undoing).is_empty()
    undoing.click("Save")
    expect [ann, yan, xi].map(it => parking(it, 3)) == ["A1", "waiting 1", "none"]
    expect [8, 9].map(day => parking(ann, day)) == ["A1", "waiting 1"]
    expect sentences(ann)[..2] == ["You now hold A1.", is_expected]
    expect sentences(xi)[0] == lost_a1
  })
}

test "a trade or new directions lose nothing, and a form that's cancelled changes nothing"
    with test_tabs {
  play(() => {
    (ann, bo, xi) = (holder("ann", "A1"), holder("bo", "B1"), borrower("xi"))
    release(ann, [8])
    release(bo, [9])
    set_share(1)
    request(xi, [3, 4])
    listed = signed_in("admin").send(Server.spaces.list())

    for name in ["bo", ""] {
      tab = open_form("A1", "Edit or assign")
      tab.type("Directions", "By the gate")
      expect warnings(tab).is_empty()
      choose_holder(tab, name)
      expected: List<Text> = if name == "" {
        [forgets("ann", "1 day"), warning_about("A1")]
      } else {
        []
      }

      expect warnings(tab) == expected
      tab.click("Cancel")
    }

    adding = add_form("C1")
    choose_holder(adding, "xi")
    expect warnings(adding) == [risks("xi", "2 days")]
    adding.click("Done")
    expect signed_in("admin").send(Server.spaces.list()) == listed
    expect [parking(ann, 8), parking(bo, 9), parking(xi, 3), parking(xi, 4)]
      == ["away", "away", "waiting 1", "standby"]
  })
}
