#!/usr/bin/env python3
"""Runs a busy office through the built server: 300 spaces, with plans on all 91 days.

Coworkers lend and book at the same time. The server is then killed and started again, and has to
show the same board. Then more coworkers ask for every day under a weekly share, and join a line
from standby. Last, one of them moves a day.
"""
import datetime
import tempfile
from concurrent.futures import ThreadPoolExecutor

from built_server import invite, joined, server, timed, wait_for

SPACES, LENDERS, BORROWERS, ON_STANDBY = 300, 3, 5, 10


def add_spaces(admin):
    for number in range(LENDERS, SPACES):
        invite(admin, f"holder{number}")
    ids = {person["name"]: person["id"] for person in admin.call("people/list")}
    for number in range(SPACES):
        admin.call("spaces/add", details={"label": f"A{number}", "holder": ids[f"holder{number}"]})


def hand_over(admin, space):
    """Takes a space from its holder and gives it back, which has to leave the line as it was."""
    holder = space["details"]["holder"]
    with timed("closing a holder's account"):
        admin.call("people/set_disabled", id=holder, is_disabled=True)
    with timed("reopening the account"):
        admin.call("people/set_disabled", id=holder, is_disabled=False)
    with timed("reopening their space"):
        admin.call("spaces/reopen", id=space["id"], holder=holder)


def choose_zone(admin, zone):
    change = {"was": admin.call("office/time_zone"), "now": zone}
    admin.call("office/set_time_zone", change=change, agreed_date=admin.call("office/later_date", zone=zone))


def join_from_standby(admin, people, dates):
    """Puts people on standby for the day after tomorrow, and moves the office 24 hours east."""
    admin.call("office/set_share", change={"now": 1})
    waiting = len(admin.call("board/on_day", wanted=dates[1])["line"])
    for person in people:
        # One of these is in the same week as the day between them, and uses its share.
        person.call("plans/request", dates=[dates[0], dates[2]])
    with timed("everyone asking for 90 days beyond their share"), ThreadPoolExecutor(10) as pool:
        list(pool.map(lambda person: person.call("plans/request", dates=dates), people))
    with timed("reading a calendar with a share"):
        people[0].call("plans/mine", page=1)
    assert max(len(admin.call("board/on_day", wanted=it)["on_standby"]) for it in dates[-2:]) == len(people)

    choose_zone(admin, "Pacific/Kiritimati")
    with timed("joining the line, with the wait for the background task"):
        wait_for(lambda: not admin.call("board/on_day", wanted=dates[1])["on_standby"])
    assert len(admin.call("board/on_day", wanted=dates[1])["line"]) == waiting + len(people)
    assert all(len(person.call("updates/list")) == 1 for person in people)


def move_a_day(admin, person, dates):
    """Adds spaces until every day has one free, and moves a booking to the last of these."""
    for number in range(BORROWERS + ON_STANDBY):
        admin.call("spaces/add", details={"label": f"V{number}"})
    person.call("plans/request", dates=[dates[1]])
    with timed("listing the days to move to"):
        offer = person.call("plans/move_offer", **{"from": dates[1]})
    # A new time zone has moved the date on, so the offer reaches past the last of these.
    offered = [day["date"] for day in offer["days"]]
    assert len(offered) == 90 and dates[1] not in offered and set(dates[2:]) < set(offered)
    with timed("moving a day"):
        moved = person.call("plans/move", **{"from": dates[1], "to": dates[-1]})
    assert moved["date"] == dates[-1] and "borrowed" in moved["standing"]


with tempfile.TemporaryDirectory() as folder:
    with server(folder) as admin:
        choose_zone(admin, "Pacific/Honolulu")
        lenders = [joined(admin, folder, f"holder{n}") for n in range(LENDERS)]
        borrowers = [joined(admin, folder, f"borrower{n}") for n in range(BORROWERS)]
        with timed("adding the spaces"):
            add_spaces(admin)

        # These start tomorrow, so that none is over if midnight passes meanwhile.
        today = datetime.date.fromisoformat(admin.call("board/on_day", wanted=None)["today"])
        dates = [str(today + datetime.timedelta(days)) for days in range(1, 91)]
        moves = [(it, "plans/request") for it in borrowers] + [(it, "plans/release") for it in lenders]
        with timed("everyone planning 90 days at once"), ThreadPoolExecutor(len(moves)) as pool:
            list(pool.map(lambda move: move[0].call(move[1], dates=dates), moves))
        with timed("adding one more space to every day"):
            admin.call("spaces/add", details={"label": "Visitors"})
        hand_over(admin, admin.call("spaces/list")[LENDERS]["space"])
        with timed("reading a calendar"):
            borrowers[0].call("plans/mine", page=1)
        with timed("reading the board"):
            board = admin.call("board/on_day", wanted=dates[-1])

        assert len({bay["driver"] for bay in board["bays"]} - {None}) == SPACES + 1
        assert len(board["line"]) == BORROWERS - LENDERS - 1

    with server(folder) as admin:
        restarted = admin.call("board/on_day", wanted=dates[-1])
        assert (restarted["bays"], restarted["line"]) == (board["bays"], board["line"])
        join_from_standby(admin, [joined(admin, folder, f"late{n}") for n in range(ON_STANDBY)], dates)
        move_a_day(admin, joined(admin, folder, "mover"), dates)
