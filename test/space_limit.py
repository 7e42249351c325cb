#!/usr/bin/env python3
"""Runs the largest office that's allowed through the built server: 1,000 held spaces.

With plans on all 91 days, another space has to be refused, and a manager's other actions work.
"""
import datetime
import tempfile
import urllib.error

from built_server import invite, joined, server, timed

SPACES = 1000


def refusal(person, export, /, **arguments):
    try:
        person.call(export, **arguments)
    except urllib.error.HTTPError as error:
        return f"{error.code} {error.read().decode()}"
    raise AssertionError(f"{export} wasn't refused")


def expect_no_room(admin):
    assert "at most 1,000 spaces" in refusal(admin, "spaces/add", details={"label": "One more"})


with tempfile.TemporaryDirectory() as folder, server(folder) as admin:
    ann, xi = joined(admin, folder, "holder0"), joined(admin, folder, "xi")
    with timed("adding the spaces"):
        for number in range(1, SPACES):
            invite(admin, f"holder{number}")
        ids = {person["name"]: person["id"] for person in admin.call("people/list")}
        spaces = [
            admin.call("spaces/add", details={"label": f"A{number}", "holder": ids[f"holder{number}"]})
            for number in range(SPACES)
        ]

    # These start tomorrow, so that none is over if midnight passes meanwhile.
    today = datetime.date.fromisoformat(admin.call("board/on_day", wanted=None)["today"])
    dates = [str(today + datetime.timedelta(days)) for days in range(1, 91)]
    ann.call("plans/release", dates=dates)
    xi.call("plans/request", dates=dates)
    expect_no_room(admin)

    def listed(number):
        return next(it["space"] for it in admin.call("spaces/list") if it["space"]["id"] == spaces[number])

    def assign(number, name):
        was = listed(number)["details"]
        admin.call("spaces/update", id=spaces[number], change={"was": was, "now": was | {"holder": ids.get(name)}})
        assert listed(number)["details"].get("holder") == ids.get(name)

    with timed("closing a space"):
        admin.call("spaces/close", seen=listed(1))
    assert listed(1)["is_closed"]
    with timed("reopening it"):
        admin.call("spaces/reopen", id=spaces[1], holder=ids["holder1"])
    assert not listed(1)["is_closed"]
    with timed("trading two spaces"):
        assign(2, "holder3")
    with timed("clearing a holder"):
        assign(2, None)
    with timed("assigning a space"):
        assign(2, "xi")
    with timed("withdrawing a holder's invitation"):
        admin.call("people/withdraw", id=ids["holder4"])
    assert listed(4)["is_closed"]
    with timed("the warnings, the settings and the figures"):
        assert len(admin.call("spaces/losses_for", id=spaces[0], holder=None)) == 1
        admin.call("office/set_share", change={"now": 1})
        admin.call("office/set_time_zone", change={"now": "UTC"})
        admin.call("history/usage")
    with timed("closing a holder's account"):
        admin.call("people/set_disabled", id=ids["holder0"], is_disabled=True)
    assert listed(0)["is_closed"] and refusal(ann, "account/me").startswith("401")
    expect_no_room(admin)
