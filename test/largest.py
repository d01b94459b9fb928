#!/usr/bin/env python3
"""Takes the largest account that the limits allow through the built server."""
from people import SETTINGS, again, fill, longest_value, merge, name, sign_in
from service import STAFF, call, for_each, print_slowest, start

IDENTITIES, MEMBERSHIPS, ADDRESSES = 10, 500, 10


def numbered(who, issuer="sso"):
    """Signs in. Identity 0 is an employer's. The same number at another issuer has the same addresses."""
    addresses = [f"{'a' * 60}{who % IDENTITIES}-{i}@mail.test" for i in range(ADDRESSES)]
    return sign_in(str(who).rjust(255, "s"), "acme" if who == 0 else None, addresses, issuer)


def fill_and_grant(who, names_of, value, role):
    person = numbered(who)
    fill(person, longest_value(value), names_of)
    for i in range(MEMBERSHIPS):
        route = "PUT /identities/{}/memberships/{}"
        call(STAFF, route, person["identity"], name(names_of, i), body={"role": role})


def me(who):
    return call(numbered(who)["token"], "GET /me")


def clashing_accounts(first):
    """Returns ten identities from number `first` on. Each five are an account, and everything clashes."""
    for_each(lambda i: fill_and_grant(first + i, i % 5, str(i), "viewer" if i < 5 else "owner"), range(IDENTITIES))
    people = [numbered(first + i) for i in range(IDENTITIES)]
    for i in [1, 2, 3, 4, 6, 7, 8, 9]:
        merge(people[i - 1], people[i])
    return people


def test_most_clashes():
    people = clashing_accounts(10)
    mine, other = people[0], people[5]
    originals = me(10), me(15)

    clashes = call(again(mine)["token"], "POST /me/merges/preview", body={"other_token": again(other)["token"]})
    assert len(clashes["settings"]) == 5 * SETTINGS and len(clashes["memberships"]) == 5 * MEMBERSHIPS
    merged = merge(mine, other, choices={clash["name"]: "other" for clash in clashes["settings"]})
    assert len(call(STAFF, "GET /accounts/{}/history?limit=200", merged["account"])["items"]) == 200

    assert call(mine["token"], "POST /me/merges/{}/split", merged["id"])["decisions"] == []
    assert (me(10), me(15)) == originals


def test_most_notices():
    """Every grant of one account is moved to the other, which already has a higher role."""
    people = clashing_accounts(30)
    merged = merge(people[0], people[5])
    ids = [person["identity"] for person in people]
    moves = [(ids[who], name(who, i), ids[who + 5]) for who in range(5) for i in range(MEMBERSHIPS)]
    route = "POST /identities/{}/memberships/{}/move"
    for_each(lambda move: call(STAFF, route, move[0], move[1], body={"to": move[2]}), moves)

    told = [item["question"] for item in call(STAFF, "POST /merges/{}/split", merged["id"])["decisions"]]
    assert sorted((it["moved_from"], it["group"], it["moved_to"]) for it in told) == sorted(moves)


def test_most_decisions():
    """Nine identities join an employer's, and then everything is set and granted while merged."""
    merges = [merge(numbered(0), numbered(who))["id"] for who in range(1, IDENTITIES)]
    for_each(lambda who: fill_and_grant(who, who, "later", "member"), range(IDENTITIES))
    person = numbered(0)
    whole = call(STAFF, "GET /accounts/{}", person["account"])
    assert len(whole["settings"]) == 1000 and len(whole["memberships"]) == 5000

    route = "PUT /identities/{}/memberships/more"
    refused = call(STAFF, route, person["identity"], body={"role": "viewer"}, status=409)
    assert refused["error"] == "too_many_memberships"
    call(person["token"], "DELETE /me/settings/{}", name(1, 0))

    # Every identity is full, so a grant can only move once another has made room.
    route, first, second = "POST /identities/{}/memberships/{}/move", numbered(1)["identity"], numbered(9)["identity"]
    refused = call(STAFF, route, first, name(1, 0), body={"to": second}, status=409)
    assert refused["error"] == "too_many_memberships"
    call(STAFF, "DELETE /identities/{}/memberships/{}", second, name(9, 0))
    call(STAFF, route, first, name(1, 0), body={"to": second}, status=204)
    assert [grant["identity"] for grant in me(1)["memberships"][name(1, 0)]["grants"]] == [second]
    call(STAFF, "PUT /identities/{}/memberships/{}", first, name(9, 0), body={"role": "member"})

    for_each(lambda i: numbered(1 + i % 9, f"issuer-{i}"), range(2000))
    for route in ["GET /me/proposals?limit=200", "GET /me/history?limit=200"]:
        assert len(call(person["token"], route)["items"]) == 200

    # Each side is asked about the other's settings, and staff about the personal memberships.
    split = call(STAFF, "POST /merges/{}/split", merges[-1])
    assert len(split["decisions"]) == 999 + 9 * MEMBERSHIPS
    queue = call(STAFF, "GET /decisions?limit=200")["items"]
    call(STAFF, "POST /decisions/{}", queue[0]["id"], body={"answer": "decline"})

    reclaimed = call(STAFF, "POST /identities/{}/reclaim", person["identity"], body={"employer": "acme"})
    assert len(reclaimed["accounts"]) == 9 and len(reclaimed["decisions"]) == 7 * 799 + 801
    assert len(me(1)["memberships"]) == MEMBERSHIPS
    assert len(call(numbered(1)["token"], "GET /me/decisions?limit=200")["items"]) == 200
    assert merge(numbered(1), numbered(2), status=409)["error"] == "too_many_decisions"


def test_rate_limit():
    token = numbered(20)["token"]
    for_each(lambda _: call(token, "DELETE /me/settings/unset"), range(1000))
    call(numbered(20)["token"], "DELETE /me/settings/unset", status=429)


server = start()
try:
    test_most_clashes()
    test_most_notices()
    test_most_decisions()
    test_rate_limit()

    saved = me(1)  # test_most_decisions has filled this account.
    server.kill()
    server.wait()
    server = start()
    assert me(1) == saved

    server.terminate()
    assert server.wait(30) == 0
finally:
    server.kill()

print_slowest()
