// How those on standby join the line.
import tasks
import test_tabs { css }
import server/scenarios { TestClient, checkpoint, kill, start, wait }
import ./board
import ./main { play }
import ./plans
import ./scenes {
  borrower, choose_zone, holder, mails_to, march, parking, release, request, set_share, updates_of,
  used, wait_until,
}

with scenarios

// Gives a text such as "ann zed | xi", in which those on standby follow the bar.
fn line_on(viewer: TestClient, day: Int) -> Text {
  shown = viewer.send(Server.board.on_day(march(day)))
  (line, on_standby) = (shown.line.map(it => it.name), shown.on_standby.map(it => it.name))
  "{line.join(" ")} | {on_standby.join(" ")}".trim()
}

test "whoever has had the fewest days joins first, ahead of someone who asks a second later" {
  play(() => {
    (ann, xi, yan) = (holder("ann", "A1"), borrower("xi"), borrower("yan"))
    (zed, wu) = (borrower("zed"), borrower("wu"))
    set_share(1)
    release(ann, [3, 5])
    for person in [xi, yan, zed] { request(person, [3, 5]) }
    expect parking(xi, 3) == "A1" and line_on(ann, 3) == "yan zed |"
    expect line_on(ann, 5) == "| xi yan zed"

    since = checkpoint()
    wait_until(4, 1s)
    request(wu, [5])
    expect parking(yan, 5) == "A1" and line_on(ann, 5) == "zed xi wu |"

    wait(1m)
    expect updates_of(yan) == [[:served(march(5), "A1")]] and updates_of(wu).is_empty()
    expect [zed, xi].all(person => updates_of(person) == [[:joined_line(march(5))]])
    for (name, answer) in [
      ("yan", "park in A1"),
      ("zed", "you're number 1 in line"),
      ("xi", "you're number 2 in line"),
    ] {
      expect mails_to(name, since) == ["Fri, Mar 5: {answer}. You don't hold a space of your own."]
    }

    expect used(yan, 5) == "1 of 1"
  })
}

test "they join at the back, within a minute and with nobody signed in" with test_tabs {
  play(() => {
    (ann, xi, yan, zed) = (holder("ann", "A1"), borrower("xi"), borrower("yan"), borrower("zed"))
    set_share(1)
    release(ann, [3, 5])
    request(xi, [3, 5])
    for person in [yan, zed, ann] { request(person, [5]) }
    wait_until(3, 23h + 59m)
    expect line_on(ann, 5) == "ann zed | xi"

    since = checkpoint()
    wait_until(4, 1m)
    expect mails_to("xi", since).size == 1
    expect parking(yan, 5) == "A1" and line_on(ann, 5) == "ann zed xi |"
    expect xi.open_tab("/updates").texts(css(".update p"))
      == ["Your standby for Fri, Mar 5 has ended, and you're now in line."]
  })
}

test "a server that was off catches up, today included, and only once" {
  play(() => {
    (ann, xi) = (holder("ann", "A1"), borrower("xi"))
    set_share(1)
    release(ann, [3, 4, 5, 6, 7])
    request(xi, [3, 4, 5, 6, 7])
    wait_until(1, 12h)
    kill()
    wait_until(5, 8h)
    since = checkpoint()
    start([])
    wait(1m)
    expect [5, 6, 7].map(day => parking(xi, day)) == ["A1", "A1", "standby"]
    expect used(xi, 5) == "3 of 1"

    kill()
    start([])
    wait(1m)
    expect updates_of(xi) == [[:served(march(5), "A1"), :served(march(6), "A1")]]
    expect mails_to("xi", since)
      == ["Fri, Mar 5: park in A1. Sat, Mar 6: park in A1. You don't hold a space of your own."]
  })
}

test "a new time zone makes a day tomorrow, and leaving standby just after is refused" {
  play(() => {
    (ann, xi) = (holder("ann", "A1"), borrower("xi"))
    set_share(1)
    release(ann, [2, 3])
    request(xi, [2, 3])
    expect parking(xi, 2) == "A1" and parking(xi, 3) == "standby"

    wait_until(1, 15h)
    choose_zone("Pacific/Auckland")
    delay = each(0s, 1m)
    wait(delay)
    expect xi.send(Server.plans.leave_line(march(3))) fails e and e.message.contains("have a space")
    wait(1m - delay)
    expect parking(xi, 3) == "A1" and updates_of(xi) == [[:served(march(3), "A1")]]
  })
}

// Ann lends the 5th, and Xi and then Yan are on standby for it. It's just before the 4th.
fn eve_of_joining() -> (TestClient, TestClient, TestClient) {
  (ann, xi, yan) = (holder("ann", "A1"), borrower("xi"), borrower("yan"))
  set_share(1)
  release(ann, [5])
  for person in [xi, yan] { request(person, [3, 5]) }
  wait_until(3, 24h - 1s)
  (ann, xi, yan)
}

test "at midnight, nobody who races the background task gets ahead of a standby" {
  play(() => {
    simulate(only: [], () => {
      wu = borrower("wu")
      (ann, xi, yan) = eve_of_joining()
      wait(1s)
      racers = [wu, copy yan, copy ann]
      replies = tasks.map(racers, it => it.post_call(Server.plans.request([march(5)])))
      expect replies.all(reply => reply.status() == 200)
      wait(1m)
      expect parking(xi, 5) == "A1" and line_on(ann, 5) == "ann yan wu |"
      expect updates_of(xi).size == 1 and updates_of(yan).size == 1
    })
  })
}

test "each joins once and is told once, even if the server crashes or its disk fails" {
  play(() => {
    (ann, xi, yan) = eve_of_joining()
    simulate(() => wait(10s))
    wait(1m)
    expect parking(xi, 5) == "A1" and line_on(ann, 5) == "yan |"
    expect updates_of(xi).size == 1 and updates_of(yan).size == 1
  })
}

test "leaving standby just after joining the line leaves the line" {
  play(() => {
    (ann, _, yan) = eve_of_joining()
    wait(each(1s, 1m))
    _ = yan.send(Server.plans.leave_line(march(5)))
    wait(1m)
    expect line_on(ann, 5) == "|"
  })
}
