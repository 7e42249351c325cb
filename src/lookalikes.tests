// Different people and spaces mustn't look alike to a manager.
import calls { Edit }
import test_tabs { BrowserTab, css }
import server/scenarios
import ./main { play }
import ./people
import ./scenes { add_space, open_form, signed_in }
import ./spaces { Details }

with scenarios

fn offered(tab: BrowserTab, typed: Str) -> List<Text> {
  tab.type("Holder", typed)
  tab.texts(css("[role=option]"))
}

fn holders_address() -> Text? {
  everyone = signed_in("admin").send(Server.people.list())
  everyone.first_where(it => it.space_label is not none)?.email
}

test "the list of holders shows addresses, and finds people by them" with test_tabs {
  play(() => {
    admin = signed_in("admin")
    admin.send(Server.people.invite("Sam Roy", "sam@example.com", :coworker))
    admin.send(Server.people.invite("Sam Roy ", "roy@example.com", :coworker))
    add_space("A1")
    tab = open_form("A1", "Edit or assign")
    expect offered(tab, "Sam") == ["Sam Roy (sam@example.com)", "Sam Roy (roy@example.com)"]
    expect offered(tab, "roy@") == ["Sam Roy (roy@example.com)"]
    tab.click(css("[role=option]"))
    tab.click("Save")
    expect holders_address() == "roy@example.com"
  })
}

// Adds a space with this label, or gives it to the first one. Returns "saved", or the reason why
// not.
fn save_label(label: Str, is_new: Bool) -> Text {
  admin = signed_in("admin")
  first = copy admin.send(Server.spaces.list())[0].space
  details = Details { label }
  {
    if is_new {
      _ = admin.send(Server.spaces.add(details))
    } else {
      _ = admin.send(Server.spaces.update(first.id, Edit.of(first.details, details)))
    }
  } catch refusal {
    return refusal.message
  }

  "saved"
}

const not_plain = "A label can't have a line break, a tab or another control character."

test "a label can have a space in it, but not a line break or a tab" {
  play(() => {
    add_space("A1")
    is_new = each(false, true)
    for label in ["A\n2", "A\t2"] { expect save_label(label, is_new) == not_plain }
    expect save_label("A 2", is_new) == "saved"
  })
}

// These differ by spaces, by a letter that isn't Latin, by one that's invisible, or not at all.
const sams: List<Text> = [
  "Sam Roy",
  "Sam Roy",
  "Sam Roy ",
  " Sam  Roy",
  "Sam\u{a0}Roy",
  "Sam R\u{43e}y",
  "Sam Roy\u{200b}",
  "Sam Ray",
]

test "whatever their name, a holder is shown with their address, and it finds just them"
    with test_tabs {
  play(() => {
    admin = signed_in("admin")
    for i, name in sams {
      admin.send(Server.people.invite(name, "s{i}@example.com", :coworker))
    }

    add_space("A1")
    address = "s{each(0..sams.size)}@example.com"
    tab = open_form("A1", "Edit or assign")
    expect offered(tab, "Sam").count(option => option.ends_with("({address})")) == 1
    expect offered(tab, address).size == 1
    tab.click(css("[role=option]"))
    tab.click("Save")
    expect holders_address() == address
    expect open_form("A1", "Edit or assign").value("Holder").ends_with("({address})")
  })
}

test "someone whose name is part of everyone's address is offered first" with test_tabs {
  play(() => {
    admin = signed_in("admin")
    admin.send(Server.people.invite("Le", "l@example.com", :coworker))
    add_space("A1")
    expect offered(open_form("A1", "Edit or assign"), "Le")
      == ["Le (l@example.com)", "Admin (admin@example.com)"]
  })
}

test "every control character and line break is refused, wherever it is in a label" {
  play(() => {
    add_space("A1")
    is_new = each(false, true)
    for (first, last) in [(0, 0x1f), (0x7f, 0x9f), (0x2028, 0x202e), (0x2066, 0x2069)] {
      for code in first..=last {
        odd = Char.of(u32(code)) else panic("it's a character")
        for label in ["{odd}A2", "A{odd}2", "A2{odd}"] {
          expect save_label(label, is_new) == not_plain
        }
      }
    }

    for label in ["Süd-2", "駐車 2", "موقف\u{200c}۲", "🚗 2"] {
      expect save_label(label, is_new) == "saved"
    }
  })
}
