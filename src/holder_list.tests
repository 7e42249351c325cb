// The list of people that a space's holder is chosen from. No two of them may look alike.
import test_tabs { BrowserTab, css }
import server/scenarios
import ./main { play }
import ./people
import ./scenes { add_space, holder, invited, open_form, signed_in }

with scenarios

fn offered(tab: BrowserTab, typed: Str) -> List<Text> {
  tab.type("Holder", typed)
  tab.texts(css("[role=option]"))
}

fn holders_address() -> Text? {
  everyone = signed_in("admin").send(Server.people.list())
  everyone.first_where(it => it.space_label is not none)?.email
}

test "the list of holders shows addresses, and finds people by them" with test_tabs {
  play(() => {
    admin = signed_in("admin")
    admin.send(Server.people.invite("Sam Roy", "sam@example.com", :coworker))
    admin.send(Server.people.invite("Sam Roy ", "roy@example.com", :coworker))
    add_space("A1")
    tab = open_form("A1", "Edit or assign")
    expect offered(tab, "Sam") == ["Sam Roy (sam@example.com)", "Sam Roy (roy@example.com)"]
    expect offered(tab, "roy@") == ["Sam Roy (roy@example.com)"]
    tab.click(css("[role=option]"))
    tab.click("Save")
    expect holders_address() == "roy@example.com"
  })
}

// These differ by spaces, by a letter that isn't Latin, by one that's invisible, or not at all.
const sams: List<Text> = [
  "Sam Roy",
  "Sam Roy",
  "Sam Roy ",
  " Sam  Roy",
  "Sam\u{a0}Roy",
  "Sam R\u{43e}y",
  "Sam Roy\u{200b}",
  "Sam Ray",
]

test "whatever their name, a holder is shown with their address, and it finds just them"
    with test_tabs {
  play(() => {
    admin = signed_in("admin")
    for i, name in sams {
      admin.send(Server.people.invite(name, "s{i}@example.com", :coworker))
    }

    add_space("A1")
    address = "s{each(0..sams.size)}@example.com"
    tab = open_form("A1", "Edit or assign")
    expect offered(tab, "Sam").count(option => option.ends_with("({address})")) == 1
    expect offered(tab, address).size == 1
    tab.click(css("[role=option]"))
    tab.click("Save")
    expect holders_address() == address
    expect open_form("A1", "Edit or assign").value("Holder").ends_with("({address})")
  })
}

test "someone whose name is part of everyone's address is offered first" with test_tabs {
  play(() => {
    admin = signed_in("admin")
    admin.send(Server.people.invite("Le", "l@example.com", :coworker))
    add_space("A1")
    expect offered(open_form("A1", "Edit or assign"), "Le")
      == ["Le (l@example.com)", "Admin (admin@example.com)"]
  })
}

test "someone whose account is closed isn't offered until it's reopened" with test_tabs {
  play(() => {
    (admin, _, (_, bo_id)) = (signed_in("admin"), holder("ann", "A1"), invited("bo"))
    admin.send(Server.people.set_disabled(bo_id, true))
    expect offered(open_form("A1", "Edit or assign"), "bo").is_empty()
    admin.send(Server.people.set_disabled(bo_id, false))
    expect offered(open_form("A1", "Edit or assign"), "bo") == ["bo (bo@example.com)"]
  })
}
