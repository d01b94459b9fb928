// Tests of the whole service: faults, keeping customers apart, and a search for bad requests.
import tasks
import server/access_test { Customer }
import server/request_search
import server/scenarios { Reply }
import ./scenes {
  Person, at_home, at_work, conflict, front_end, give_role, history_of, listed, members, merge_body,
  name_owner, other_staff, reclaim, settle, sign_in, staff, staff_answer, staff_split, try_grant,
  try_move, with_server,
}

with scenarios

fn keyed_post(person: Person, path: Str, body: Str) -> Reply {
  person.client.with_header("idempotency-key", path).post(path, body)
}

test "whatever fails, an acknowledged merge is kept and a retry doesn't make another" {
  with_server(() => {
    (home, work) = (at_home("ann"), at_work("ann"))
    home.set("theme", "dark")
    work.set("theme", "light")
    body = merge_body(work, `{"theme":"other"}`)
    first = simulate(() => keyed_post(home, "/me/merges", body))
    if first.end is :status(201) { expect home.identity_count() == 2 }

    retry = keyed_post(home, "/me/merges", body)
    expect retry.status() == 201
    expect home.client.get("/me").int_at("merges.size") == 1 and home.value_of("theme") == "light"
  })
}

test "whatever fails, a reclaim is done completely or not at all" {
  with_server(() => {
    (home, work) = (at_home("ann"), at_work("ann"))
    give_role(work, "payroll", "admin")
    _ = home.merge(work)
    work.set("theme", "dark")
    reply = simulate(() => reclaim(work))

    is_done = home.identity_count() == 1
    if reply.end is :status(200) { expect is_done }
    expect home.client.get("/me").contains("payroll") == not is_done
    expect work.client.get("/me").status() == if is_done { 401 } else { 200 }

    expect reclaim(work).status() == 200 and home.decision_count() == 1
  })
}

test "a change that races a split is either asked about, or was made after it" {
  with_server(() => {
    (home, work) = (at_home("ann"), at_work("ann"))
    merge = home.merge(work)
    _ = simulate(
      only: [],
      () => tasks.all(() => work.set("theme", "dark"), () => home.split(merge)),
    )

    was_split_first = work.client.get("/me/history").text_at("items.0.what.type") != "split"
    expect work.value_of("theme") == "dark"
    expect home.decision_count() == if was_split_first { 0 } else { 1 }
  })
}

test "whatever fails, a group is settled completely or not at all" {
  with_server(() => {
    (home, work, bo) = (at_home("ann"), at_work("ann"), at_home("bo"))
    _ = home.merge(work)
    for person in [home, bo] { give_role(person, "wiki", "admin") }
    reply = simulate(() => settle("wiki"))

    is_done = staff().get("/groups/wiki/owner").status() == 200
    if reply.end is :status(200) { expect is_done }
    expected: List<Text> = if is_done { [work.identity] } else { [home.identity, bo.identity] }
    expect listed("/groups/wiki/members?limit=9", "identity") == expected
  })
}

test "a personal grant or a move that races a new owner is either settled or refused" {
  with_server(() => {
    (ann, bo, cy) = (at_home("ann"), at_home("bo"), at_home("cy"))
    merge = ann.merge(bo)
    give_role(ann, "wiki", "admin")
    decision = staff_split(merge).text_at("decisions.0.id")
    (settled, (granted, moved)) = simulate(
      only: [],
      () => tasks.all(
        () => settle("wiki"),
        () => tasks.all(
          () => try_grant(cy, "wiki", "admin"),
          () => staff_answer(decision, "accept"),
        ),
      ),
    )

    expect granted.status() == if settled.contains(cy.identity) { 204 } else { 409 }
    expect moved.status() == if settled.contains(bo.identity) { 204 } else { 404 }
    expect listed("/groups/wiki/members?limit=9", "identity").is_empty()
  })
}

test "whatever fails, a grant is moved completely or not at all, and a retry moves it once" {
  with_server(() => {
    (home, second) = (at_home("ann"), at_home("ann2"))
    _ = home.merge(second)
    give_role(home, "chess", "admin")
    earlier = history_of(home).int_at("items.size")
    caller = staff().with_header("idempotency-key", "move")
    reply = simulate(() => try_move(home, "chess", second, caller))

    is_done = members("chess") != [home.identity]
    if reply.end is :status(204) { expect is_done }
    if is_done { expect members("chess") == [second.identity] }
    expect history_of(home).int_at("items.size") == earlier + if is_done { 2 } else { 0 }

    expect try_move(home, "chess", second, caller).status() == 204
    expect members("chess") == [second.identity]
    expect history_of(home).int_at("items.size") == earlier + 2
  })
}

test "of two moves and a reclaim that race, at most one moves the grant, and only in its account" {
  with_server(() => {
    (home, second, work) = (at_home("ann"), at_home("ann2"), at_work("ann"))
    for other in [second, work] { _ = at_home("ann").merge(other) }
    give_role(home, "chess", "admin")
    (reclaimed, (to_second, to_work)) = simulate(
      only: [],
      () => tasks.all(
        () => reclaim(work),
        () => tasks.all(
          () => try_move(home, "chess", second),
          () => try_move(home, "chess", work, other_staff()),
        ),
      ),
    )

    expect reclaimed.status() == 200
    if to_work.status() == 204 {
      expect to_second.status() == 404 and members("chess") == [work.identity]

      // The move came before the reclaim, or it would be the identity's latest entry.
      expect history_of(work).text_at("items.0.what.type") != "membership_changed"
    } else {
      expect to_work.status() == 404 or conflict(to_work) == "other_account"
      expect to_second.status() == 204 and members("chess") == [second.identity]
    }
  })
}

// Who signs in to make each merge: an identity that has the settings, or a new one that has just
// been merged with it.
type Asker = the_owner | a_newcomer

fn sign_in_for(name: Str, asker: Asker, round: Int, edit merges: List<Text>) -> Person? {
  if asker is :the_owner { return at_home(name) }
  joined = at_home("{name}{round}").try_merge(at_home(name))
  if joined.status() == 429 { return none }
  merges.push(joined.text_at("id"))
  at_home("{name}{round}")
}

// History is kept for good, so without this one customer could fill the store for everyone.
test "however a customer goes about it, a day's merges record a clash at most 30 times" {
  (mine, other, swaps_sides) = (each(Asker.all), each(Asker.all), each(false, true))
  with_server(() => {
    for name in ["a", "b"] { at_home(name).set("theme", name) }
    var recorded = 0
    for round in 0..32 {
      (first, second) = if swaps_sides and round % 2 == 1 { ("b", "a") } else { ("a", "b") }
      var merges = List<Text>()
      caller = sign_in_for(first, mine, round, edit merges) else break
      merged = caller.try_merge(sign_in_for(second, other, round, edit merges) else break)
      if merged.status() == 429 { break }
      recorded += merged.int_at("clashes.settings.size")
      merges.push(merged.text_at("id"))
      for id in merges { expect staff_split(id).status() == 200 }
    }

    expect 10 <= recorded <= 30
  })
}

// A merged account that has been through a split, so that every route has something to work on.
fn set_up_customer(name: Str) -> Customer {
  (home, mistake) = (at_home(name), at_home("{name}-mistake"))
  undone = home.merge(mistake)
  for setting in ["theme", "language"] { mistake.set(setting, "{name}'s {setting}") }
  give_role(mistake, "club", "member")
  _ = home.split(undone)

  (again, work) = (at_home(name), at_work(name))
  give_role(work, "wiki", "admin")
  expect name_owner("wiki").status() == 200
  _ = staff().post("/groups/club/owner/preview", `{"employer":"acme"}`)
  work.set("desk", "{name}'s desk")
  _ = again.client.post("/me/merges/preview", merge_body(work, "\{}"))
  _ = again.merge(work)
  give_role(home, "lunch", "member")
  expect try_move(home, "lunch", work).status() == 204
  _ = sign_in("social", name, none, ["{name}@mail.test"])

  spare = at_work("{name}-spare")
  _ = at_home(name).merge(spare)
  leave = staff().new_request("POST", "/identities/{spare.identity}/reclaim", `{"employer":"acme"}`)
  Customer {
    people: [home.client, work.client],
    staff: [staff(), front_end()],
    staff_only: [
      "/sign-ins", "/accounts/*", "/identities/*", "/merges/*", "/decisions/*", "/groups/*",
    ],
    leavers: [(spare.client, leave)],
  }
}

test "each route keeps customers apart" {
  set_time_limit(5m)
  access_test.run(with_server, set_up_customer)
}

// Leaves two sign-ins unused, so that a generated request can merge with them. The access test
// can't have those, since it gives one customer's tokens to the other, and a token proves control.
fn set_up_for_search(name: Str) -> Customer {
  customer = set_up_customer(name)
  _ = reclaim(at_work("{name}-former"))
  (first, second) = (at_home("{name}-first"), at_home("{name}-second"))
  _ = first.merge(second)
  give_role(first, "chess", "member")
  for (source, to) in [(first, second), (second, first)] {
    expect try_move(source, "chess", to).status() == 204
  }

  unused = at_home(name)
  _ = unused.client.post("/me/merges/preview", merge_body(at_home("{name}-new"), "\{}"))
  Customer { ..customer, people: [unused.client] + customer.people }
}

test "no sequence of requests breaks a rule" (seed: request_search.Seed) {
  set_time_limit(120s)
  request_search.run(with_server, seed, set_up_for_search, requests: 200)
}
