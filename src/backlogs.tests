// Reclaims while memory is short. test/full_store.py has the built server's real limits.
import runtime
import tasks
import server/scenarios { becomes_true, kill, start }
import ./scenes {
  Person, at_home, at_work, front_end, give_role, name_owner, reclaim, revoke, staff, staff_answer,
  staff_split, try_grant, try_move, with_server,
}

with scenarios

// Ann has `payroll` through her work identity, and has set `theme` there.
fn ann_in_a_full_store() -> (Person, Person) {
  (home, work) = (at_home("ann"), at_work("ann"))
  give_role(work, "payroll", "admin")
  _ = home.merge(work)
  work.set("theme", "dark")
  runtime.simulate_memory_shortage(true)
  (home, work)
}

test "a reclaim in a full store ends access at once, and opens its decisions when there's room" {
  restarts = each(false, true)
  with_server(() => {
    (home, work) = ann_in_a_full_store()
    expect try_grant(home, "chess", "viewer").status() == 507
    expect reclaim(home).text_at("error") == "not_the_employer"

    keyed = staff().with_header("idempotency-key", "reclaim")
    (path, body) = ("/identities/{work.identity}/reclaim", `{"employer":"acme"}`)
    parts = keyed.post(path, body)
    expect parts.text_at("accounts.1") == home.account and parts.int_at("decisions.size") == 0
    expect work.client.get("/me").status() == 401
    expect not home.client.get("/me").contains("payroll") and home.decision_count() == 0

    if restarts { kill() }
    runtime.simulate_memory_shortage(false)
    if restarts { start([]) } else { expect becomes_true(1m, () => home.decision_count() > 0) }
    expect home.decision_count() == 1
    home.accept_oldest()
    expect home.value_of("theme") == "dark"

    holder = at_work("ann")
    expect keyed.post(path, body).body == parts.body and holder.value_of("theme") == "dark"
  })
}

test "while a reclaim's decisions wait for room, its account can't change, and others can" {
  with_server(() => {
    (spare, bo) = (at_home("spare"), at_home("bo"))
    earlier = at_home("ann").merge(spare)
    spare.set("language", "fr")
    _ = spare.split(earlier)
    merge = at_home("ann").merge(at_home("spare"))
    (_, work) = ann_in_a_full_store()
    expect reclaim(work).status() == 200

    // The backlog is next looked at in a few seconds.
    runtime.simulate_memory_shortage(false)
    home = at_home("ann")
    report = `{"issuer":"sso","subject":"ann","employer":"acme","addresses":[]}`
    refused = [
      front_end().post("/sign-ins", report),
      home.client.put("/me/settings/theme", `{"value":"light"}`),
      home.answer(home.client.get("/me/decisions").text_at("items.0.id"), "accept"),
      home.try_merge(bo),
      bo.try_merge(home),
      home.split(merge),
      staff_split(merge),
    ]

    for reply in refused { expect reply.status() == 507 }
    bo.set("theme", "light")

    // A request that would be refused anyway isn't told to wait.
    expect home.split(earlier).status() == 404 and staff_split(earlier).status() == 404
    expect home.try_merge(Person { ..bo, token: "guess" }).status() == 403

    expect becomes_true(1m, () => home.decision_count() == 2)
    expect becomes_true(1s, () => home.split(merge).status() == 200)
  })
}

test "whatever fails, an acknowledged reclaim in a full store is kept, and asks just once" {
  with_server(() => {
    (home, work) = ann_in_a_full_store()
    reply = simulate(() => {
      made = reclaim(work)
      runtime.simulate_memory_shortage(false)
      scenarios.wait(6s)
      made
    })

    if reply.end is :status(200) { expect home.identity_count() == 1 }
    expect reclaim(work).status() == 200 and home.decision_count() == 1
  })
}

test "when two reclaims race in a full store, nothing is left with either next holder" {
  with_server(() => {
    second = at_work("second-job")
    _ = second.merge(at_work("ann"))
    _ = at_home("old").merge(at_work("second-job"))
    (home, work) = ann_in_a_full_store()
    (first_reply, second_reply) =
      simulate(only: [], () => tasks.all(() => reclaim(work), () => reclaim(second)))
    expect first_reply.status() == 200 and second_reply.status() == 200

    kill()
    runtime.simulate_memory_shortage(false)
    start([])
    expect home.decision_count() == 1 and at_home("old").decision_count() == 1
    expect at_work("ann").decision_count() == 0 and at_work("second-job").decision_count() == 0
  })
}

test "in a full store, staff can take access away, but can't add data" {
  with_server(() => {
    (ann, bo) = (at_home("ann"), at_home("bo"))
    mistake = ann.merge(bo)
    give_role(ann, "chess", "admin")
    id = staff_split(mistake).text_at("decisions.0.id")
    merge = at_home("ann").merge(at_home("bo"))
    expect name_owner("payroll").status() == 200
    runtime.simulate_memory_shortage(true)

    refused = [
      try_grant(bo, "chess", "viewer"),
      try_move(ann, "chess", bo),
      staff_answer(id, "decline"),
      staff_split(merge),
      name_owner("wiki"),
    ]

    for reply in refused { expect reply.status() == 507 }
    revoke(ann, "chess")
    expect staff().delete("/groups/payroll/owner").status() == 204
  })
}
