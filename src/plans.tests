import tasks
import server/scenarios { anonymous, kill, start, wait }
import ./main { play }
import ./scenes { borrower, holder, march, parking }

with scenarios

test "a borrower keeps their day through a holder's return and a restart" {
  play(() => {
    (ann, bo, xi, yan) = (holder("ann", "A1"), holder("bo", "B1"), borrower("xi"), borrower("yan"))
    scenes.release(ann, [2, 3])
    scenes.request(xi, [2])
    scenes.request(yan, [2])
    scenes.request(ann, [2])
    kill()
    start([])
    expect [ann, xi, yan].map(it => parking(it, 2)) == ["waiting 1", "A1", "waiting 2"]

    scenes.release(bo, [2])
    expect [ann, xi, yan].map(it => parking(it, 2)) == ["A1", "B1", "waiting 1"]
    expect [ann, xi, bo].map(it => parking(it, 3)) == ["away", "none", "B1"]
  })
}

test "a borrower can be moved until midnight, and not after" {
  play(() => {
    (ann, bo, xi) = (holder("ann", "A1"), holder("bo", "B1"), borrower("xi"))
    scenes.release(ann, [2])
    scenes.request(xi, [2])
    scenes.release(bo, [2])
    (delay, anns, xis) = each((14h + 55m, "A1", "B1"), (15h, "B1", "A1"))
    wait(delay)
    scenes.request(ann, [2])
    expect parking(ann, 2) == anns and parking(xi, 2) == xis
  })
}

test "a day that's over or too far ahead is refused, and so is the rest of that call" {
  play(() => {
    ann = holder("ann", "A1")
    wait(24h)
    expect scenes.release(ann, [3, 1]) fails e and e.message.contains("That day is over")
    expect parking(ann, 3) == "A1"

    _ = ann.send(Server.plans.release([days_after(march(2), 90)]))
    expect ann.send(Server.plans.release([days_after(march(2), 91)])) fails e
      and e.message == "You can only plan 90 days ahead."
    expect scenes.request(anonymous(), [3]) fails e and e.kind is :signed_out
  })
}

test "three borrowers and a returning holder race for one space, and all but one wait" {
  play(() => {
    simulate(only: [], () => {
      people = [holder("ann", "A1"), borrower("xi"), borrower("yan"), borrower("zoe")]
      scenes.release(people[0], [2])
      _ = tasks.map_index(people.size, i => people[i].post_call(Server.plans.request([march(2)])))
      answers = people.map(it => parking(it, 2))
      expect answers.sorted() == ["A1", "waiting 1", "waiting 2", "waiting 3"]
      expect answers[0] == "A1" or answers[0] == "waiting 1"
    })
  })
}

test "a booking of several days is all or nothing, even if the server crashes or its disk fails" {
  play(() => {
    (ann, xi) = (holder("ann", "A1"), borrower("xi"))
    scenes.release(ann, [2, 3])
    _ = simulate(() => xi.post_call(Server.plans.request([march(2), march(3)])))
    expect parking(xi, 2) == parking(xi, 3)
    scenes.request(xi, [2, 3])
    expect parking(xi, 2) == "A1" and parking(xi, 3) == "A1"
  })
}
