import test_tabs
import server/scenarios {
  PeerResponse, becomes_true, checkpoint, kill, last_as_reply, set_peer, start, wait,
}
import ./main { play }
import ./scenes { borrower, holder, mails_to, release, request }

with scenarios

test "a borrower who is moved is emailed their new space, even across a restart" {
  play(() => {
    (ann, bo, xi) = (holder("ann", "A1"), holder("bo", "B1"), borrower("xi"))
    release(ann, [2])
    request(xi, [2])
    release(bo, [2])
    since = checkpoint()
    request(ann, [2])
    kill()
    start([])
    expect becomes_true(1m, () => not since.outgoing_calls("MAIL xi@example.com").is_empty())
    sent = last_as_reply(since.outgoing_calls("MAIL xi@example.com"))
    expect sent.body.lines()[0] == "Tue, Mar 2: park in B1."
  })
}

test "someone who turns email off gets none" with test_tabs {
  play(() => {
    (ann, xi) = (holder("ann", "A1"), borrower("xi"))
    turns_off = each(false, true)
    if turns_off {
      xi.open_tab("/account").click("Email me when my parking changes")
    }

    request(xi, [2])
    since = checkpoint()
    release(ann, [2])
    wait(1m)
    expect since.outgoing_calls("MAIL xi@example.com").is_empty() == turns_off
  })
}

test "one change mails everyone whom it serves or moves, about each of their days" {
  play(() => {
    (ann, bo, xi, yan) = (holder("ann", "A1"), holder("bo", "B1"), borrower("xi"), borrower("yan"))
    release(ann, [2])
    for person in [xi, yan, ann] { request(person, [2, 3]) }
    wait(1m)
    since = checkpoint()
    release(bo, [3, 2])
    wait(1m)
    expect mails_to("ann", since) == ["Tue, Mar 2: park in A1. You hold A1."]
    expect mails_to("xi", since)
      == ["Tue, Mar 2: park in B1. Wed, Mar 3: park in B1. You don't hold a space of your own."]
    expect mails_to("bo", since).is_empty() and mails_to("yan", since).is_empty()
  })
}

// A relay may word a sending limit or a full mailbox as a lasting refusal, such as 550.
test "mail that the relay wouldn't take is sent later, with the space as it is by then" {
  play(() => {
    (ann, bo, xi) = (holder("ann", "A1"), holder("bo", "B1"), borrower("xi"))
    request(xi, [2])
    set_peer("smtp", each(PeerResponse.down, PeerResponse.status(451), PeerResponse.status(550)))
    release(ann, [2])
    release(bo, [2])
    request(ann, [2])
    wait(30m)
    since = checkpoint()
    set_peer("smtp", :ok)
    wait(30m)
    expect mails_to("xi", since)
      == List.filled(2, Text("Tue, Mar 2: park in B1. You don't hold a space of your own."))
  })
}
