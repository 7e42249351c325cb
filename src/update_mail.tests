import test_tabs
import server/scenarios { becomes_true, checkpoint, kill, last_as_reply, start, wait }
import ./main { play }
import ./scenes { borrower, holder, release, request }

with scenarios

test "a borrower who is moved is emailed their new space, even across a restart" {
  play(() => {
    (ann, bo, xi) = (holder("ann", "A1"), holder("bo", "B1"), borrower("xi"))
    release(ann, [2])
    request(xi, [2])
    release(bo, [2])
    since = checkpoint()
    request(ann, [2])
    kill()
    start([])
    expect becomes_true(1m, () => not since.outgoing_calls("MAIL xi@example.com").is_empty())
    sent = last_as_reply(since.outgoing_calls("MAIL xi@example.com"))
    expect sent.body.lines()[0] == "Tue, Mar 2: park in B1."
  })
}

test "someone who turns email off gets none" with test_tabs {
  play(() => {
    (ann, xi) = (holder("ann", "A1"), borrower("xi"))
    turns_off = each(false, true)
    if turns_off {
      xi.open_tab("/account").click("Email me when my parking changes")
    }

    request(xi, [2])
    since = checkpoint()
    release(ann, [2])
    wait(1m)
    expect since.outgoing_calls("MAIL xi@example.com").is_empty() == turns_off
  })
}
