#!/usr/bin/env python3
"""Reclaims identities on a built server whose memory is full."""
import itertools
import time

from service import FRONT_END, STAFF, all_pages, call, send, start

numbers = itertools.count()


def report(subject, employer=None):
    return {"issuer": "sso", "subject": subject, "employer": employer, "addresses": []}


def sign_in(subject, employer=None):
    return call(FRONT_END, "POST /sign-ins", body=report(subject, employer))


def merge(mine, other):
    return call(mine["token"], "POST /me/merges", body={"other_token": other["token"]})["id"]


def put(person, name, value):
    call(person["token"], "PUT /me/settings/{}", name, body={"value": value})


def until_refused(write):
    """Repeats a write until it keeps getting 507."""
    refusals = 0
    while refusals < 20:
        status, reply = write()
        assert status in [200, 201, 204, 507], (status, reply)
        refusals = refusals + 1 if status == 507 else 0
        time.sleep(0.05 if refusals else 0)


def fill_store():
    """Other customers fill it: first with clashes, which is quick, and then with 1,000-byte values."""
    writers = itertools.cycle([sign_in(f"writer-{next(numbers)}") for _ in range(40)])
    pairs = [[f"clasher-{next(numbers)}" for _ in range(2)] for _ in range(20)]
    for subject in itertools.chain(*pairs):
        person = sign_in(subject)
        for i in range(100):
            put(person, f"s{i}", subject.rjust(1000))

    for mine, other in [[sign_in(subject) for subject in pair] for pair in pairs * 30]:
        status, made = send(mine["token"], "POST /me/merges", body={"other_token": other["token"]})
        if status == 201:
            status, _ = send(mine["token"], "POST /me/merges/{}/split", made["id"])
        if status != 200:
            assert status == 507, status
            break

    until_refused(lambda: send(next(writers)["token"], "PUT /me/settings/s", body={"value": "v" * 1000}))


def test_five_hundred_settings():
    work = sign_in("work", "acme")
    call(STAFF, "PUT /identities/{}/memberships/payroll", work["identity"], body={"role": "admin"})
    five = [sign_in(f"home-{i}") for i in range(5)]
    for person in five:
        merge(sign_in("work", "acme"), person)
    names = [[f"s{who}-{i}" for i in range(100)] for who in range(5)]
    for person, own in zip(five, names):
        for name in own:
            put(person, name, "short")

    def expect_no_access():
        call(work["token"], "GET /me", status=401)
        assert all(call(person["token"], "GET /me")["memberships"] == {} for person in five)

    fill_store()
    call(STAFF, "POST /identities/{}/reclaim", work["identity"], body={"employer": "acme"}, status=200)
    expect_no_access()

    restart("1G")
    expect_no_access()
    for person, own in zip(five, names):
        assert sorted(call(person["token"], "GET /me")["settings"]) == sorted(own)
        offered = [item["question"]["name"] for item in all_pages("GET /me/decisions?", token=person["token"])]
        assert sorted(offered + own) == sorted(itertools.chain(*names))


def restart(memory):
    global server
    server.kill()
    server.wait()
    server = start(STET_MEMORY=memory)


server = start(STET_MEMORY="200M")
try:
    test_five_hundred_settings()
finally:
    server.kill()
