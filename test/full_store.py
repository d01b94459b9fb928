#!/usr/bin/env python3
"""Reclaims identities on a built server whose memory is full."""
import itertools
import json
import shutil
import time
from functools import partial

from people import again, fill, merge, name, put, sign_in
from service import STAFF, all_pages, call, for_each, send, start

EMPLOYER = "e" * 255

numbers = itertools.count()
server = None


def at_home(addresses=()):
    return sign_in(f"home-{next(numbers)}", None, addresses)


def at_work(addresses=()):
    return sign_in(f"work-{next(numbers)}", EMPLOYER, addresses)


def reclaim(person):
    body = {"employer": person["report"]["employer"]}
    return call(STAFF, "POST /identities/{}/reclaim", person["identity"], body=body, status=200)


def until_refused(write):
    """Repeats a write until it keeps getting 507."""
    refusals = 0
    while refusals < 20:
        status, reply = write()
        assert status in [200, 201, 204, 507], (status, reply)
        refusals = refusals + 1 if status == 507 else 0
        time.sleep(0.05 if refusals else 0)


def fill_store():
    """Other customers fill it: first with clashes, which is quick, and then with 1,000-byte values."""
    writers = itertools.cycle([sign_in(f"writer-{next(numbers)}") for _ in range(40)])
    pairs = [[f"clasher-{next(numbers)}" for _ in range(2)] for _ in range(20)]
    for subject in itertools.chain(*pairs):
        person = sign_in(subject)
        for i in range(100):
            put(person, f"s{i}", subject.rjust(1000))

    for mine, other in [[sign_in(subject) for subject in pair] for pair in pairs * 30]:
        status, made = send(mine["token"], "POST /me/merges", body={"other_token": other["token"]})
        if status == 201:
            status, _ = send(mine["token"], "POST /me/merges/{}/split", made["id"])
        if status != 200:
            assert status == 507, status
            break

    until_refused(lambda: send(next(writers)["token"], "PUT /me/settings/s", body={"value": "v" * 1000}))


def test_five_hundred_settings():
    restart("200M", "five-hundred")
    work = sign_in("work", "acme")
    call(STAFF, "PUT /identities/{}/memberships/payroll", work["identity"], body={"role": "admin"})
    five = [sign_in(f"home-{i}") for i in range(5)]
    for person in five:
        merge(work, person)
    names = [[f"s{who}-{i}" for i in range(100)] for who in range(5)]
    for person, own in zip(five, names):
        for setting in own:
            put(person, setting, "short")

    def expect_no_access():
        call(work["token"], "GET /me", status=401)
        assert all(call(person["token"], "GET /me")["memberships"] == {} for person in five)

    fill_store()
    reclaim(work)
    expect_no_access()

    restart("1G", "five-hundred")
    expect_no_access()
    for person, own in zip(five, names):
        assert sorted(call(person["token"], "GET /me")["settings"]) == sorted(own)
        offered = [item["question"]["name"] for item in all_pages("GET /me/decisions?", token=person["token"])]
        assert sorted(offered + own) == sorted(itertools.chain(*names))


# Each of these makes one part of a reclaim as large as the limits allow, or else very large. It
# returns the identities to reclaim, in order, and the others that were in their accounts.


def most_decisions():
    work, others = at_work(), [at_home() for _ in range(9)]
    for other in others:
        merge(work, other)
    for_each(fill, [work] + others)
    return [work], others


def largest_merges(is_at_center):
    """Each merge remembers whose value it kept, for every setting."""
    work, others = at_work(), [at_home() for _ in range(9)]
    center, *rest = [work] + others if is_at_center else others + [work]
    for_each(fill, [work] + others)
    for other in rest:
        merge(center, other)
    put(others[1], name(others[1]["identity"], 0), "later")
    return [work], others


def most_open_decisions(has_heir):
    work, others = at_work(), [at_home() for _ in range(9)]
    merges = [merge(work, other)["id"] for other in others]
    for_each(fill, others)
    for made in merges[has_heir:]:
        call(STAFF, "POST /merges/{}/split", made)
    return [work], others


def most_sessions_and_dismissals():
    work, home = at_work(["shared@mail.test"]), at_home()
    merge(work, home)
    for_each(lambda _: again(work), range(98))
    work["token"] = again(work)["token"]

    def dismiss(_):
        call(work["token"], "DELETE /me/proposals/{}", at_home(["shared@mail.test"])["identity"])

    for_each(dismiss, range(3000))
    return [work], [home]


def two_jobs():
    """The second to be reclaimed is offered settings by the first's reclaim, and has to pass them on."""
    first, second, old, home = at_work(), at_work(), at_home(), at_home()
    for mine, other in [(old, first), (first, second), (second, home)]:
        merge(mine, other)
    for_each(fill, [first, second, old, home])
    return [first, second], [old, home]


def seen_by(person):
    """All that its holder and staff are shown, but for the ids and times that a reclaim makes."""

    def listed(route, *parts, token=person["token"]):
        items = all_pages(route, *parts, token=token)
        for item in items:
            for field in ["id", "at", "opened_at"]:
                item.pop(field, None)
            item.get("what", {}).pop("decision", None)
        return sorted(json.dumps(item) for item in items)

    account = call(person["token"], "GET /me")
    lists = [listed(f"GET /me/{kind}?") for kind in ["decisions", "proposals", "history"]]
    return account, lists, listed("GET /accounts/{}/history?", account["id"], token=STAFF)


def expect_same_as_with_room(makers):
    """However full the store is, access ends at once. Given room, the rest is as if there had been some."""
    restart("200M", "full")
    accounts = [make() for make in makers]
    leavers, others = (list(itertools.chain(*people)) for people in zip(*accounts))
    for leaver in leavers:
        call(STAFF, "PUT /identities/{}/memberships/payroll", leaver["identity"], body={"role": "admin"})
    stop()
    shutil.copytree("full", "roomy")

    def reclaim_all():
        parts = [reclaim(leaver)["accounts"] for leaver in leavers]
        for leaver in leavers:
            call(leaver["token"], "GET /me", status=401)
        in_payroll = {member["account"] for member in all_pages("GET /groups/payroll/members?")}
        assert in_payroll == {leaver["account"] for leaver in leavers}
        return parts

    restart("2G", "roomy")
    expected_at_once = reclaim_all()
    expected_later = [seen_by(person) for person in others + [again(leaver) for leaver in leavers]]

    restart("200M", "full")
    fill_store()

    # Staff can go on a little longer than customers, but mustn't use up what a reclaim needs.
    owner = {"employer": EMPLOYER}
    until_refused(lambda: send(STAFF, "PUT /groups/{}/owner", str(next(numbers)).rjust(100, "g"), body=owner))
    assert reclaim_all() == expected_at_once

    restart("2G", "full")
    for person, expected in zip(others + [again(leaver) for leaver in leavers], expected_later):
        assert seen_by(person) == expected, person["report"]


def test_largest_accounts():
    makers = [partial(make, choice) for make in [largest_merges, most_open_decisions] for choice in [False, True]]
    expect_same_as_with_room(makers + [most_decisions, most_sessions_and_dismissals, two_jobs])


def test_largest_on_a_small_server():
    """The store is nearly empty, but there's too little memory to build the whole reply."""
    restart("256M", "small")
    [work], others = most_decisions()
    reclaim(work)
    call(work["token"], "GET /me", status=401)

    deadline = time.monotonic() + 60
    while len(all_pages("GET /me/decisions?", token=others[-1]["token"])) != 900:
        assert time.monotonic() < deadline
        time.sleep(0.5)


def stop():
    if server:
        server.kill()
        server.wait()


def restart(memory, data):
    global server
    stop()
    server = start(STET_MEMORY=memory, DATA=data)


if __name__ == "__main__":
    try:
        test_five_hundred_settings()
        test_largest_accounts()
        test_largest_on_a_small_server()
    finally:
        stop()
