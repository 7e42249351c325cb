import calls { Edit }
import server/access_test { Customer }
import server/scenarios { TestClient, anonymous }
import server/two_worlds
import ./account
import ./losses { Kind, Loss }
import ./main { play }
import ./office
import ./people
import ./plans
import ./scenes {
  add_space, borrower, holder, invited, march, release, request, set_share, signed_in,
}
import ./spaces { Details }
import ./updates

// This fails if a user can see or change what's another's, or use what's only for managers. It
// finds each export by itself.
test "each route keeps users apart" with scenarios {
  set_time_limit(5m)
  access_test.run(play, set_up_users, [
    :shared("/_calls/reset/*"),
    :shared_reply("/_calls/board/on_day"),
    :shared_table("days"),  // A day has everyone's plans. `State.rules` says who may change what.
    :untested("/_calls/plans/move"),  // These users hold spaces, so the next test tries it.
  ])
}

// Borrowers draw on the same free spaces, so what they're told of their days depends on each other.
test "each route keeps borrowers apart" with scenarios {
  set_time_limit(5m)
  access_test.run(play, set_up_borrowers, [
    :shared("/_calls/reset/*"),
    :shared_reply("/_calls/board/on_day /_calls/plans/*"),
    :shared_table("days"),
  ])
}

// The tests above let a `:shared` route send anything. This one plays a scene twice, changing only
// a secret, and fails if any route then sends an outsider something different.
test "only managers can tell what a member's email address is" with scenarios {
  set_time_limit(5m)
  two_worlds.run(play, worlds => {
    (admin, (bo, _)) = (signed_in("admin"), invited("bo"))
    _ = worlds.secretly_either(
      owner: admin,
      outsiders: [bo, anonymous()],
      () => admin.post_call(Server.people.invite("Ann", "ann@example.com", :coworker)),
      () => admin.post_call(Server.people.invite("Ann", "amy@example.com", :coworker)),
    )
    book_and_move(bo, "V1")
    for outsider in [bo, anonymous()] {
      _ = outsider.post_call(Server.office.later_date("UTC"))
      _ = outsider.post_call(Server.office.set_time_zone(Edit<Text?>.of(none, "UTC")))
    }
  })
}

// The board ends up the same either way, but Xi only gets an update by waiting for the space.
test "nobody can tell that someone has an update, has read it or has turned email off"
    with scenarios {
  set_time_limit(5m)
  two_worlds.run(play, worlds => {
    (admin, ann, xi) = (signed_in("admin"), holder("ann", "A1"), borrower("xi"))
    yan = borrower("yan")
    _ = worlds.secretly_either(
      owner: xi,
      outsiders: [ann, yan, admin, anonymous()],
      () => {
        request(xi, [2])
        release(ann, [2])
        xi.send(Server.updates.mark_read(xi.send(Server.updates.list())[0].id))
        xi.send(Server.account.set_wants_mail(false))
        xi.post_call(Server.updates.list())
      },
      () => {
        release(ann, [2])
        request(xi, [2])
        xi.post_call(Server.updates.list())
      },
    )
    book_and_move(yan, "V1")
    for outsider in [ann, yan, admin, anonymous()] {
      _ = outsider.post_call(Server.office.later_date("UTC"))
      _ = outsider.post_call(Server.office.set_time_zone(Edit<Text?>.of(none, "UTC")))
    }
  })
}

// A move only works for a borrower with a booking, which these tests can't arrange by themselves.
fn book_and_move(mover: TestClient, label: Str) {
  add_space(label)
  request(mover, [8])
  _ = mover.send(Server.plans.move_offer(march(8)))
  _ = mover.send(Server.plans.move(march(8), march(9)))
}

// List what a lower role may use after `except`, so that a route that's added later is refused too.
const only_for_admins = """
  /_calls/people/* except /_calls/people/list /_calls/people/invite /_calls/people/withdraw
  /_calls/people/set_disabled
  """

// This is called for each of two users, on one server. If the test can't make an export work, it
// prints a line to add here, and a release waits for that.
fn set_up_users(name: Str) -> Customer {
  ((user, user_id), (signed_out, _)) = (invited(name), invited("old-{name}"))
  admin = signed_in("admin")
  details = Details { label: name, holder: user_id }
  space_id = admin.send(Server.spaces.add(details))
  warned_of = Kind.all.map(kind => Loss { kind, name, count: 1 })
  _ = admin.send(
    Server.spaces.update(space_id, Edit.of(details, details), warned_of: some(warned_of))
  )
  expect signed_out.post("/_calls/sign_out", "").status() == 204
  ((clerk, _), (leaver, leaver_id)) =
    (invited("clerk-{name}", :manager), invited("left-{name}", :manager))
  set_share(1)
  Customer {
    people: [user],
    staff: [copy admin, copy clerk],  // They may see every user's data.
    staff_only: ["/_calls/people/*", "/_calls/spaces/*", "/_calls/office/*", "/_calls/history/*"],
    refused: [(signed_out, "/_calls/account/me"), (clerk, only_for_admins)],
    leavers: [(leaver, admin.new_call(Server.people.set_disabled(leaver_id, true)))],
  }
}

fn set_up_borrowers(name: Str) -> Customer {
  mover = borrower("mover-{name}")
  book_and_move(mover, "V-{name}")
  var customer = set_up_users(name)
  customer.people.push(mover)
  customer
}
