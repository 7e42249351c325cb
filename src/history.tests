import test_tabs { css }
import server/saved_state
import server/scenarios { wait }
import ./account { signed_in }
import ./day { day_after }
import ./main { play }
import ./people { invited }
import ./scenes { borrower, holder, march, release, request }
import ./spaces { Details }
import ./updates

test "usage counts only the days that are over" with scenarios, test_tabs {
  play(() => {
    (ann, xi, yan) = (holder("ann", "A1"), borrower("xi"), borrower("yan"))
    (admin, zoe) = (signed_in("admin"), borrower("zoe"))
    _ = admin.send(Server.spaces.add(Details { label: "B1" }))
    release(ann, [1, 2, 5])
    request(xi, [1, 3, 4])
    request(yan, [1, 3, 4])
    request(zoe, [3])
    wait(72h)
    expect admin.open_tab("/spaces").texts(css(".stats dd")) == ["3", "2", "1"]
  })
}

test "a day in your own space isn't borrowed, even if you booked it before you held one"
    with scenarios {
  play(() => {
    (admin, (xi, xi_id)) = (signed_in("admin"), invited("xi"))
    release(holder("ann", "A1"), [2, 3])
    request(xi, [2, 3])
    _ = admin.send(Server.spaces.add(Details { label: "B1", holder: xi_id }))
    wait(72h)
    expect admin.send(Server.history.usage()) == Usage { borrowed: 0, lent_unused: 2 }
  })
}

test "a day is forgotten after 30 days" {
  var db = State {}, tx = saved_state.fake_tx("", days_after(march(2), 30).start_of_day())
  for date in [1, 2] { db.days.insert(march(date), day_after([])) }
  forget_old_days(edit db, edit tx)
  expect db.days.all().keys() == [march(2)]
}

test "the server forgets old updates by itself" with scenarios {
  play(() => {
    _ = holder("ann", "A1")
    wait(24h * 29)
    expect signed_in("ann").send(Server.updates.list()).size == 1
    wait(24h * 3)
    expect signed_in("ann").send(Server.updates.list()).is_empty()
  })
}
