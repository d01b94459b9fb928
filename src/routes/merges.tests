import tasks
import server/scenarios { move_clock, wait }
import ../scenes { at_home, at_work, give_role, merge_body, sign_in, staff, with_server }

with scenarios

test "a matching address alone never merges two accounts" {
  with_server(() => {
    ann = at_home("ann")
    twin = sign_in("social", "ann", none, ["ann@mail.test"])
    expect twin.account != ann.account and ann.identity_count() == 1 and twin.identity_count() == 1
  })
}

test "a merged account has all that both had, under the personal one's id" {
  with_server(() => {
    (work, home) = (at_work("ann"), at_home("ann"))
    give_role(work, "wiki", "admin")
    home.set("theme", "dark")
    expect work.try_merge(home).text_at("account") == home.account

    me = home.client.get("/me")
    expect me.text_at("memberships.wiki.role") == "admin" and work.value_of("theme") == "dark"
    expect work.client.get("/me").body == me.body
    expect staff().get("/accounts/{work.account}").body == me.body
    expect at_work("ann").account == home.account

    history = home.client.get("/me/history")
    expect history.int_at("items.size") == 3 and history.text_at("items.0.what.type") == "merged"
  })
}

test "a merge is refused unless both sign-ins are real, recent and unused" {
  with_server(() => {
    earlier = at_home("ann")
    move_clock(10m)
    work = at_work("ann")
    expect work.try_merge(earlier).text_at("error") == "proof_needed"
    expect earlier.try_merge(work).text_at("error") == "proof_needed"
    expect work.client.post("/me/merges", `{"other_token":"guess"}`).status() == 403

    signed_out = at_home("ann")
    _ = signed_out.client.delete("/me/session")
    expect work.try_merge(signed_out).status() == 403
    expect work.try_merge(work).text_at("error") == "already_merged"

    home = at_home("ann")
    move_clock(9m)
    _ = work.merge(home)
    expect at_home("bo").try_merge(home).status() == 403
    expect at_home("bo").try_merge(work).status() == 403
    expect at_home("ann").try_merge(at_work("ann")).text_at("error") == "already_merged"
  })
}

test "a preview shows the other account's values only to someone who could merge with it" {
  with_server(() => {
    stale = at_home("bo")
    stale.set("theme", "bo's")
    move_clock(10m)
    (ann, used) = (at_home("ann"), at_home("bo"))
    ann.set("theme", "ann's")
    _ = used.merge(at_work("bo"))
    for other in [stale, used] {
      refused = ann.client.post("/me/merges/preview", merge_body(other, "\{}"))
      expect refused.text_at("error") == "proof_needed" and not refused.contains("bo's")
    }

    expect ann.client.post("/me/merges/preview", merge_body(at_home("bo"), "\{}")).contains("bo's")
  })
}

test "an account has at most ten identities" {
  with_server(() => {
    for i in 1..10 { _ = at_home("ann").merge(at_work("ann{i}")) }
    expect at_home("ann").try_merge(at_work("ann")).text_at("error") == "too_many_identities"
    expect at_home("ann").identity_count() == 10
  })
}

test "of three merges at once that would make a ring, two succeed" {
  with_server(() => {
    pairs = List.filled_by(3, i => (at_home("p{i}"), at_home("p{(i + 1) % 3}")))
    statuses = simulate(only: [], () => tasks.map(pairs, ((a, b)) => a.try_merge(b).status()))
    expect statuses.sorted() == [201, 201, 409]
    expect pairs[0].0.client.get("/me").int_at("merges.size") == 2
  })
}

test "a clash goes to the customer's choice, or else to the account in use, and is remembered" {
  with_server(() => {
    (home, work) = (at_home("ann"), at_work("ann"))
    for name in ["language", "theme"] {
      home.set(name, "home's")
      work.set(name, "work's")
    }

    for person in [home, work] { person.set("zone", "UTC") }
    preview = home.client.post("/me/merges/preview", merge_body(work, "\{}"))
    expect preview.int_at("settings.size") == 2 and home.identity_count() == 1

    chosen = home.client.post("/me/merges/preview", merge_body(work, `{"theme":"other"}`))
    expect chosen.text_at("settings.0.kept") == "mine"
    expect chosen.text_at("settings.1.kept") == "other"

    stale = home.client.post("/me/merges", merge_body(work, `{"zone":"other"}`))
    expect stale.text_at("error") == "no_such_clash"

    id = home.client.post("/me/merges", merge_body(work, `{"theme":"other"}`)).text_at("id")
    expect work.value_of("language") == "home's" and home.value_of("theme") == "work's"
    me = home.client.get("/me")
    expect me.text_at("settings.theme.kept_by_merge") == id
    expect me.text_at("settings.theme.set_aside.0.value") == "home's"

    history = work.client.get("/me/history")
    expect history.text_at("items.0.what.kept") == "other"
    expect history.json_at("items.0.what.was_chosen") == "true"
    expect history.text_at("items.1.what.other.value") == "work's"
    expect history.json_at("items.1.what.was_chosen") == "false"
  })
}

test "where both are in a group, the higher role counts and both grants stay" {
  with_server(() => {
    (home, work) = (at_home("ann"), at_work("ann"))
    give_role(home, "wiki", "viewer")
    give_role(work, "wiki", "admin")
    expect home.try_merge(work).json_at("clashes.memberships")
      == `[{"group":"wiki","mine":"viewer","other":"admin","kept":"other"}]`

    me = home.client.get("/me")
    expect me.text_at("memberships.wiki.role") == "admin"
    expect me.int_at("memberships.wiki.grants.size") == 2
    expect home.client.get("/me/history").text_at("items.0.what.type") == "membership_clash"
  })
}

test "a change through either identity is the whole account's" {
  with_server(() => {
    (home, work) = (at_home("ann"), at_work("ann"))
    home.set("theme", "dark")
    _ = home.merge(work)
    work.set("theme", "light")
    expect home.value_of("theme") == "light"

    work.remove("theme")
    expect home.client.get("/me").json_at("settings") == "\{}"

    // The removed value stays hidden through another merge, but doesn't hide one that's brought in.
    _ = at_home("ann2").merge(at_home("ann"))
    expect home.client.get("/me").json_at("settings") == "\{}"
    third = at_home("ann3")
    third.set("theme", "blue")
    _ = at_home("ann").merge(third)
    expect home.value_of("theme") == "blue"
  })
}

test "a customer can't merge and split without end, but can merge again the next day" {
  with_server(() => {
    for _ in 0..30 {
      _ = at_home("ann").split(at_home("ann").merge(at_work("ann")))
    }

    expect at_home("ann").try_merge(at_work("ann")).status() == 429
    expect at_home("bo").try_merge(at_work("bo")).status() == 201

    wait(25h)
    expect at_home("ann").try_merge(at_work("ann")).status() == 201
  })
}

test "the limit on merges covers each identity of both accounts, and doesn't stop a split" {
  with_server(() => {
    for _ in 0..29 {
      _ = at_home("ann").split(at_home("ann").merge(at_work("ann")))
    }

    last = at_home("ann").merge(at_home("spare"))
    expect at_home("spare").try_merge(at_home("bo")).status() == 429
    expect at_home("bo").try_merge(at_home("spare")).status() == 429
    expect at_home("ann").split(last).status() == 200
  })
}
