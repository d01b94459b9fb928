import json
import runtime
import tasks
import server/scenarios { becomes_true, kill, start }
import ../settings
import ../scenes {
  Person, at_home, at_work, front_end, give_role, reclaim, sign_in, staff, staff_answer,
  staff_split, try_grant, with_server,
}

with scenarios

test "access that came through an employer's identity leaves with it" {
  with_server(() => {
    (home, work) = (at_home("ann"), at_work("ann"))
    give_role(home, "wiki", "viewer")
    give_role(work, "wiki", "admin")
    _ = work.merge(home)
    give_role(work, "payroll", "member")
    give_role(home, "choir", "member")

    parts = reclaim(work)
    expect parts.json_at("accounts") == json.encode([work.account, home.account])
    expect parts.int_at("decisions.size") == 0
    expect work.client.get("/me").status() == 401

    left = home.client.get("/me")
    expect left.text_at("memberships.wiki.role") == "viewer" and not left.contains("payroll")
    expect left.text_at("memberships.choir.role") == "member"

    taken = at_work("ann").client.get("/me")
    expect taken.text_at("memberships.payroll.role") == "member" and not taken.contains("choir")
  })
}

test "the identity's next holder sees nothing of the customer's other identities" {
  with_server(() => {
    (home, work) = (at_home("ann"), at_work("ann"))
    home.set("phone", "private number")
    work.set("phone", "desk")
    merge = home.merge(work)
    home.set("diary", "private thoughts")
    _ = home.split(merge)
    expect work.decision_count() == 1 and work.client.get("/me/history").contains("private")

    _ = reclaim(work)
    holder = at_work("ann")
    for path in ["/me", "/me/history", "/me/decisions"] {
      seen = holder.client.get(path)
      expect seen.status() == 200
        and not seen.contains("private")
        and not seen.contains(home.identity)
    }

    expect holder.client.get("/me/history").text_at("items.0.what.type") == "reclaimed"
    expect staff().get("/accounts/{work.account}/history").contains("private number")
  })
}

test "the next holder doesn't see a value that a decision copied to the identity" {
  with_server(() => {
    (home, work) = (at_home("ann"), at_work("ann"))
    work.set("desk", "12")
    merge = home.merge(work)
    home.set("diary", "private thoughts")
    _ = home.split(merge)
    work.accept_oldest()
    expect work.value_of("diary") == "private thoughts"

    _ = reclaim(work)
    holder = at_work("ann")
    seen = holder.client.get("/me")
    expect not seen.contains("diary") and not seen.contains(home.identity)
    expect holder.value_of("desk") == "12" and home.value_of("diary") == "private thoughts"

    // A removal would be in the history if there were anything to remove.
    holder.remove("diary")
    expect holder.client.get("/me/history").int_at("items.size") == 1

    // A clash would show the value too. The holder's own copies count, as anyone's do.
    own = at_home("bo")
    own.set("diary", "bo's")
    merged = holder.try_merge(own)
    expect merged.int_at("clashes.settings.size") == 0
    own.set("diary", "bo's latest")
    _ = own.split(merged.text_at("id"))
    holder.accept_oldest()
    expect holder.value_of("diary") == "bo's latest"
  })
}

test "a copy of a copy is withheld too, though it names the reclaimed identity as its source" {
  with_server(() => {
    first = at_home("ann").merge(at_work("ann"))
    at_home("ann").set("diary", "private thoughts")
    _ = at_home("ann").split(first)
    second = at_home("spare").merge(at_work("ann"))
    at_work("ann").accept_oldest()
    _ = at_work("ann").split(second)

    work = at_work("ann")
    _ = at_home("spare").merge(work)
    work.accept_oldest()
    expect work.client.get("/me").text_at("settings.diary.copied_from") == work.identity

    _ = reclaim(work)
    expect at_work("ann").client.get("/me").json_at("settings") == "\{}"
  })
}

test "withheld copies don't count toward the next holder's limit" {
  with_server(() => {
    (home, work) = (at_home("ann"), at_work("ann"))
    for i in 1..settings.max_per_identity { work.set("s{i}", "a") }
    merge = home.merge(work)
    home.set("diary", "private thoughts")
    _ = home.split(merge)
    work.accept_oldest()

    _ = reclaim(work)
    at_work("ann").set("last", "a")
    expect at_work("ann").client.put("/me/settings/diary", `{"value":"a"}`).status() == 409
  })
}

test "a removal through a reclaimed identity doesn't hide the next holder's own value" {
  with_server(() => {
    (home, work) = (at_home("ann"), at_work("ann"))
    home.set("diary", "private thoughts")
    _ = home.merge(work)
    work.remove("diary")
    _ = reclaim(work)

    // Bo's value is hidden by a removal through his spare identity, until that's split off.
    at_home("bo").set("diary", "bo's")
    spare = at_home("bo").merge(at_home("spare"))
    at_home("spare").remove("diary")
    _ = at_home("bo").merge(at_work("ann"))
    _ = at_home("bo").split(spare)
    expect at_home("bo").value_of("diary") == "bo's"
  })
}

test "the customer is asked about what they changed at work, and keeps their open decisions" {
  with_server(() => {
    other = at_home("other")
    merge = at_work("ann").merge(other)
    other.set("language", "fr")
    _ = other.split(merge)

    (home, work) = (at_home("ann"), at_work("ann"))
    _ = home.merge(work)
    work.set("theme", "dark")
    expect reclaim(work).text_at("decisions.0.question.offered") == "dark"
    expect home.decision_count() == 2 and at_work("ann").decision_count() == 0
  })
}

test "an account that was merged in by whoever controlled the identity is cut off too" {
  with_server(() => {
    _ = at_home("ann").merge(at_work("ann"))
    _ = at_work("ann").merge(at_home("boss"))
    expect reclaim(at_work("ann")).int_at("accounts.size") == 3
    expect at_home("ann").identity_count() == 1
  })
}

test "open decisions pass to the first identity that it was merged with, not to a later one" {
  with_server(() => {
    mistake = at_work("ann").merge(at_home("spare"))
    at_home("spare").set("diary", "private thoughts")
    _ = at_home("spare").split(mistake)
    for name in ["ann", "boss"] { _ = at_work("ann").merge(at_home(name)) }

    _ = reclaim(at_work("ann"))
    expect at_home("ann").decision_count() == 1 and at_home("boss").decision_count() == 0
  })
}

test "a membership isn't moved to an identity that has been reclaimed" {
  with_server(() => {
    (home, work) = (at_home("ann"), at_work("ann"))
    merge = home.merge(work)
    give_role(home, "club", "member")
    id = staff_split(merge).text_at("decisions.0.id")
    _ = reclaim(work)
    expect staff_answer(id, "accept").text_at("error") == "out_of_date"
  })
}

test "only staff reclaim, and only for the identity's employer" {
  with_server(() => {
    (home, work) = (at_home("ann"), at_work("ann"))
    for person in [home, sign_in("sso", "bo", "globex", [])] {
      expect reclaim(person).text_at("error") == "not_the_employer"
    }

    path = "/identities/{work.identity}/reclaim"
    expect work.client.post(path, `{"employer":"acme"}`).status() == 403
  })
}

test "a merge that races a reclaim doesn't keep the employer's access" {
  with_server(() => {
    (home, work) = (at_home("ann"), at_work("ann"))
    give_role(work, "payroll", "admin")
    (asker, other) = if each(true, false) { (home, work) } else { (work, home) }
    (_, reclaimed) =
      simulate(only: [], () => tasks.all(() => asker.try_merge(other), () => reclaim(work)))
    expect reclaimed.status() == 200
    expect home.client.get("/me").json_at("memberships") == "\{}"
  })
}

// The rest are for a full store. test/full_store.py has the built server's real limits.

// Ann has `payroll` through her work identity, and has set `theme` there.
fn ann_in_a_full_store() -> (Person, Person) {
  (home, work) = (at_home("ann"), at_work("ann"))
  give_role(work, "payroll", "admin")
  _ = home.merge(work)
  work.set("theme", "dark")
  runtime.simulate_memory_shortage(true)
  (home, work)
}

test "a reclaim in a full store ends access at once, and opens its decisions when there's room" {
  restarts = each(false, true)
  with_server(() => {
    (home, work) = ann_in_a_full_store()
    expect try_grant(home, "chess", "viewer").status() == 507
    expect reclaim(home).text_at("error") == "not_the_employer"

    keyed = staff().with_header("idempotency-key", "reclaim")
    (path, body) = ("/identities/{work.identity}/reclaim", `{"employer":"acme"}`)
    parts = keyed.post(path, body)
    expect parts.text_at("accounts.1") == home.account and parts.int_at("decisions.size") == 0
    expect work.client.get("/me").status() == 401
    expect not home.client.get("/me").contains("payroll") and home.decision_count() == 0

    if restarts { kill() }
    runtime.simulate_memory_shortage(false)
    if restarts { start([]) } else { expect becomes_true(1m, () => home.decision_count() > 0) }
    expect home.decision_count() == 1
    home.accept_oldest()
    expect home.value_of("theme") == "dark"

    holder = at_work("ann")
    expect keyed.post(path, body).body == parts.body and holder.value_of("theme") == "dark"
  })
}

test "while a reclaim's decisions wait for room, its account can't change, and others can" {
  with_server(() => {
    (spare, bo) = (at_home("spare"), at_home("bo"))
    earlier = at_home("ann").merge(spare)
    spare.set("language", "fr")
    _ = spare.split(earlier)
    merge = at_home("ann").merge(at_home("spare"))
    (_, work) = ann_in_a_full_store()
    expect reclaim(work).status() == 200

    // The backlog is next looked at in a few seconds.
    runtime.simulate_memory_shortage(false)
    home = at_home("ann")
    report = `{"issuer":"sso","subject":"ann","employer":"acme","addresses":[]}`
    refused = [
      front_end().post("/sign-ins", report),
      home.client.put("/me/settings/theme", `{"value":"light"}`),
      home.answer(home.client.get("/me/decisions").text_at("items.0.id"), "accept"),
      home.try_merge(bo),
      bo.try_merge(home),
      home.split(merge),
      staff_split(merge),
    ]

    for reply in refused { expect reply.status() == 507 }
    bo.set("theme", "light")

    // A request that would be refused anyway isn't told to wait.
    expect home.split(earlier).status() == 404 and staff_split(earlier).status() == 404
    expect home.try_merge(Person { ..bo, token: "guess" }).status() == 403

    expect becomes_true(1m, () => home.decision_count() == 2)
    expect becomes_true(1s, () => home.split(merge).status() == 200)
  })
}

test "whatever fails, an acknowledged reclaim in a full store is kept, and asks just once" {
  with_server(() => {
    (home, work) = ann_in_a_full_store()
    reply = simulate(() => {
      made = reclaim(work)
      runtime.simulate_memory_shortage(false)
      scenarios.wait(6s)
      made
    })

    if reply.end is :status(200) { expect home.identity_count() == 1 }
    expect reclaim(work).status() == 200 and home.decision_count() == 1
  })
}

test "when two reclaims race in a full store, nothing is left with either next holder" {
  with_server(() => {
    second = at_work("second-job")
    _ = second.merge(at_work("ann"))
    _ = at_home("old").merge(at_work("second-job"))
    (home, work) = ann_in_a_full_store()
    (first_reply, second_reply) =
      simulate(only: [], () => tasks.all(() => reclaim(work), () => reclaim(second)))
    expect first_reply.status() == 200 and second_reply.status() == 200

    kill()
    runtime.simulate_memory_shortage(false)
    start([])
    expect home.decision_count() == 1 and at_home("old").decision_count() == 1
    expect at_work("ann").decision_count() == 0 and at_work("second-job").decision_count() == 0
  })
}
