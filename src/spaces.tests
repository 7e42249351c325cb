import test_tabs { css }
import server/scenarios
import ./account { signed_in }
import ./main { play }

test "spaces are listed in the order that they're numbered" with scenarios, test_tabs {
  play(() => {
    admin = signed_in("admin")
    for label in ["A10", "B1", "A2"] { _ = admin.send(Server.spaces.add(Details { label }, none)) }
    expect admin.open_tab("/spaces").texts(css("main li")) == ["A2", "A10", "B1"]
  })
}

test "two spaces can't have one label, however it's typed" with scenarios {
  play(() => {
    admin = signed_in("admin")
    _ = admin.send(Server.spaces.add(Details { label: "A1" }, none))
    expect admin.send(Server.spaces.add(Details { label: " a1 " }, none)) fails e
      and e.message == "There's already a space called A1."
  })
}
