import test_tabs { css }
import server/saved_state
import server/scenarios { wait }
import ./day { day_after }
import ./day_model { Person, Step }
import ./main { play }
import ./plans
import ./scenes { add_space, borrower, holder, invited, march, release, request, signed_in }
import ./state { Space }
import ./updates

test "usage counts only the days that are over" with scenarios, test_tabs {
  play(() => {
    (ann, xi, yan) = (holder("ann", "A1"), borrower("xi"), borrower("yan"))
    (admin, zoe) = (signed_in("admin"), borrower("zoe"))
    add_space("B1")
    release(ann, [1, 2, 5])
    request(xi, [1, 3, 4])
    request(yan, [1, 3, 4])
    request(zoe, [3])
    wait(72h)
    expect admin.open_tab("/spaces").texts(css(".stats dd")) == ["3", "2", "1"]
  })
}

test "a day in your own space isn't borrowed, even if you booked it before you held one"
    with scenarios {
  play(() => {
    (admin, (xi, xi_id)) = (signed_in("admin"), invited("xi"))
    release(holder("ann", "A1"), [2, 3])
    request(xi, [2, 3])
    add_space("B1", holder_id: xi_id)
    wait(72h)
    expect admin.send(Server.history.usage()) == Usage { borrowed: 0, lent_unused: 2 }
  })
}

test "the figures add up what each person's calendar said" (
  in_advance: List<Step>,
  on_the_day: List<Step>,
) {
  var db = State {}, day = day_after(in_advance.flat_map(step => step.changes()))
  for change in on_the_day.flat_map(step => step.changes()) { day.apply(change, has_begun: true) }
  for label in ["A", "B", "C", "D"] { db.spaces.insert(label, Space { label }) }
  db.days.insert(march(1), day)

  shown = Person.all.flat_map(person => plans.my_days(db, person.name, [march(1)], march(1)))
  expect usage_before(db, march(2)) == Usage {
    borrowed: shown.count(it => it.standing is :borrowed(_, _)),
    turned_away: shown.count(it => it.standing is :waiting(_)),
    lent_unused: shown.count(it => it.standing is :away(none)),
  }
}

test "a day is forgotten after 30 days" {
  var db = State {}, tx = saved_state.fake_tx("", days_after(march(2), 30).start_of_day())
  for date in [1, 2] { db.days.insert(march(date), day_after([])) }
  forget_old_days(edit db, edit tx)
  expect db.days.all().keys() == [march(2)]
}

test "the server forgets old updates by itself" with scenarios {
  play(() => {
    _ = holder("ann", "A1")
    wait(24h * 29)
    expect signed_in("ann").send(Server.updates.list()).size == 1
    wait(24h * 3)
    expect signed_in("ann").send(Server.updates.list()).is_empty()
  })
}
