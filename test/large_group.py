#!/usr/bin/env python3
"""Settles a large group on the built server."""
from people import merge, name, sign_in
from service import STAFF, all_pages, call, for_each, print_slowest, start

GRANTS = 10_000
GROUP, EMPLOYER = name("large", 0), "e" * 255


def test_large_group():
    """Every grant is moved when the group is settled, and has an open decision to decline."""

    def join(who):
        home, work = sign_in(str(who), issuer="home"), sign_in(str(who), EMPLOYER, issuer="work")
        merge(home, work)
        mistake = merge(home, sign_in(str(who), issuer="stranger"))
        call(STAFF, "PUT /identities/{}/memberships/{}", home["identity"], GROUP, body={"role": "admin"})
        assert len(call(STAFF, "POST /merges/{}/split", mistake["id"])["decisions"]) == 1
        moved.append({"identity": home["identity"], "role": "admin", "to": work["identity"]})

    moved = []
    for_each(join, range(GRANTS))
    expected = {"moved": sorted(moved, key=lambda move: move["identity"]), "revoked": []}
    assert call(STAFF, "POST /groups/{}/owner/preview", GROUP, body={"employer": EMPLOYER}) == expected
    assert call(STAFF, "PUT /groups/{}/owner", GROUP, body={"employer": EMPLOYER, "settle": True}) == expected

    receivers = sorted(move["to"] for move in moved)
    for listed in [all_pages("GET /groups/{}/members?", GROUP), all_pages("GET /identities?employer={}&", EMPLOYER)]:
        assert [item["identity"] for item in listed] == receivers
    assert all_pages("GET /groups?employer={}&", EMPLOYER) == [{"group": GROUP}]
    assert all(item["question"]["group"] != GROUP for item in all_pages("GET /decisions?"))


server = start()
try:
    test_large_group()

    saved = all_pages("GET /groups/{}/members?", GROUP)
    server.kill()
    server.wait()
    server = start()
    assert all_pages("GET /groups/{}/members?", GROUP) == saved
finally:
    server.kill()

print_slowest()
