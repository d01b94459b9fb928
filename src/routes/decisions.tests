import json
import server/scenarios { kill, start }
import ../scenes {
  Person, at_home, at_work, conflict, give_role, history_of, listed, members, merge_body,
  name_owner, next_holder_of, reclaim, revoke, settle, staff, staff_answer, staff_split, try_move,
  with_server,
}

with scenarios

test "a later change stays with its identity, and the other side is asked about it" {
  with_server(() => {
    (home, work) = (at_home("ann"), at_work("ann"))
    for name in ["a", "b", "c"] { home.set(name, "old") }
    merge = home.merge(work)
    work.set("a", "new")
    work.set("b", "new")
    work.remove("c")

    asked = home.split(merge)
    expect work.value_of("a") == "new" and work.decision_count() == 0
    expect home.value_of("a") == "old" and home.value_of("c") == "old"
    expect asked.int_at("decisions.size") == 3
    expect asked.text_at("decisions.0.question.why") == "changed_while_merged"
    expect asked.text_at("decisions.0.question.offered") == "new"

    first = home.client.get("/me/decisions?limit=2")
    last = home.client.get("/me/decisions?from={first.text_at("next")}")
    expect last.json_at("items.0") == asked.json_at("decisions.2")

    for i, given in ["accept", "decline", "accept"] {
      id = asked.text_at("decisions.{i}.id")
      expect work.answer(id, given).status() == 404
      expect home.answer(id, given).status() == 204
      expect home.answer(id, given).status() == 404
    }

    me = home.client.get("/me")
    expect home.value_of("a") == "new" and home.value_of("b") == "old" and not me.contains(`"c"`)
    expect me.text_at("settings.a.copied_from") == work.identity
    expect home.client.get("/me/history").text_at("items.0.what.answer") == "accept"
    expect home.decision_count() == 0
  })
}

test "a decision stays open when its setting is changed again, and can still be accepted" {
  with_server(() => {
    (home, work) = (at_home("ann"), at_work("ann"))
    merge = home.merge(work)
    work.set("theme", "dark")
    _ = home.split(merge)
    home.set("theme", "light")

    expect home.decision_count() == 1
    home.accept_oldest()
    expect home.value_of("theme") == "dark"
  })
}

test "nobody is asked about what a split only puts back" {
  with_server(() => {
    (home, work) = (at_home("ann"), at_work("ann"))
    home.set("theme", "dark")
    work.set("theme", "light")
    work.set("desk", "12")
    _ = home.split(home.merge(work))
    expect home.decision_count() == 0 and work.decision_count() == 0
  })
}

test "a clash is reopened if the value that settled it leaves" {
  with_server(() => {
    for name in ["a", "b", "c"] { at_home(name).set("theme", name) }
    first = at_home("a").merge(at_home("b"))
    _ = at_home("b").merge(at_home("c"))
    expect at_home("c").value_of("theme") == "a"

    asked = at_home("b").split(first)
    expect asked.text_at("decisions.0.question.why") == "clash_reopened"
    expect at_home("b").value_of("theme") == "c" and at_home("a").decision_count() == 0
  })
}

test "a clash isn't reopened if the values that remain agree" {
  with_server(() => {
    for (name, value) in [("a", "dark"), ("b", "light"), ("c", "light")] {
      at_home(name).set("theme", value)
    }

    first = at_home("a").merge(at_home("b"))
    _ = at_home("b").merge(at_home("c"))
    expect at_home("b").split(first).int_at("decisions.size") == 0
    expect at_home("b").value_of("theme") == "light"
  })
}

test "a clash isn't reopened if the customer has already chosen between the values that remain" {
  with_server(() => {
    for name in ["a", "b", "c", "d"] { at_home(name).set("theme", name) }
    first = at_home("a").merge(at_home("b"))
    for (asker, other) in [("b", "c"), ("a", "d")] {
      body = merge_body(at_home(other), `{"theme":"other"}`)
      expect at_home(asker).client.post("/me/merges", body).status() == 201
    }

    expect at_home("b").value_of("theme") == "d"
    expect at_home("b").split(first).int_at("decisions.size") == 0
    expect at_home("b").value_of("theme") == "c"
  })
}

test "a clash isn't reopened a second time by undoing a merge that came after it" {
  with_server(() => {
    for name in ["a", "b", "c", "d"] { at_home(name).set("theme", name) }
    first = at_home("a").merge(at_home("b"))
    _ = at_home("b").merge(at_home("c"))
    reopened = at_home("b").split(first).text_at("decisions.0.id")
    expect at_home("b").answer(reopened, "decline").status() == 204

    last = at_home("d").merge(at_home("b"))
    expect at_home("b").split(last).int_at("decisions.size") == 0
  })
}

test "whoever splits is told of their own side's decisions, and staff of both sides'" {
  with_server(() => {
    (ann, bo) = (at_home("ann"), at_home("bo"))
    merge = ann.merge(bo)
    ann.set("theme", "dark")
    bo.set("language", "fr")
    if each(true, false) {
      asked = ann.split(merge)
      expect asked.int_at("decisions.size") == 1
      expect asked.text_at("decisions.0.identity") == ann.identity
    } else {
      expect staff_split(merge).int_at("decisions.size") == 2
    }

    expect ann.decision_count() == 1 and bo.decision_count() == 1
  })
}

test "a decision doesn't leave with a stranger who was merged in when it was opened" {
  with_server(() => {
    bo = at_home("bo")  // His is the oldest identity.
    _ = at_home("ann").merge(at_work("ann"))
    at_work("ann").set("diary", "private thoughts")
    mistake = at_home("ann").merge(bo)
    _ = reclaim(at_work("ann"))
    _ = at_home("ann").split(mistake)

    expect bo.decision_count() == 0
    at_home("ann").accept_oldest()
    expect at_home("ann").value_of("diary") == "private thoughts"
  })
}

test "staff decide about a personal membership that was granted while merged" {
  with_server(() => {
    (home, work) = (at_home("ann"), at_work("ann"))
    give_role(home, "choir", "member")
    merge = home.merge(work)
    give_role(home, "choir", "admin")
    give_role(home, "club", "member")
    give_role(work, "payroll", "member")
    expect home.split(merge).int_at("decisions.size") == 0

    queue = staff().get("/decisions")
    expect queue.int_at("items.size") == 1 and queue.text_at("items.0.question.group") == "club"
    id = queue.text_at("items.0.id")
    for person in [home, work] { expect person.answer(id, "accept").status() == 404 }
    expect not work.client.get("/me").contains("club")

    expect staff_answer(id, "accept").status() == 204
    expect work.client.get("/me").text_at("memberships.club.role") == "member"
    expect not home.client.get("/me").contains("club")
    expect work.client.get("/me/history").text_at("items.0.what.question.held_by") == home.identity
    expect staff().get("/decisions").int_at("items.size") == 0
  })
}

test "staff's decisions come in pages, without the customers'" {
  with_server(() => {
    (home, work) = (at_home("ann"), at_work("ann"))
    merge = home.merge(work)
    for group in ["a", "b", "c"] { give_role(home, group, "member") }
    work.set("theme", "dark")
    _ = home.split(merge)

    first = staff().get("/decisions?limit=2")
    expect first.text_at("items.0.question.group") == "a"
    expect first.text_at("items.1.question.group") == "b"

    rest = staff().get("/decisions?limit=2&from={first.text_at("next")}")
    expect rest.int_at("items.size") == 1 and rest.text_at("items.0.question.group") == "c"
    expect rest.json_at("next") == "null"
  })
}

type Since = revoked | revoked_and_granted_again | granted_to_the_other

test "a membership isn't moved if things have changed since the split" {
  since = each(Since.all)
  with_server(() => {
    (home, work) = (at_home("ann"), at_work("ann"))
    merge = home.merge(work)
    give_role(home, "club", "member")
    id = staff_split(merge).text_at("decisions.0.id")

    match since {
      :revoked => revoke(home, "club")
      :revoked_and_granted_again => {
        revoke(home, "club")
        give_role(home, "club", "owner")
      }
      :granted_to_the_other => give_role(work, "club", "owner")
    }

    expect staff_answer(id, "accept").text_at("error") == "out_of_date"
    expect staff_answer(id, "decline").status() == 204
  })
}

test "a membership isn't moved to a stranger who was merged in when it was asked about" {
  is_at_work = each(false, true)
  with_server(() => {
    bo = at_home("bo")  // His is the oldest identity.
    _ = at_home("ann").merge(at_work("ann"))
    first = at_home("cy").merge(if is_at_work { at_work("ann") } else { at_home("ann") })
    give_role(at_home("cy"), "club", "owner")
    second = at_home("ann").merge(bo)
    id = staff_split(first).text_at("decisions.0.id")
    _ = at_home("ann").split(second)

    reply = staff_answer(id, "accept")
    expect bo.client.get("/me").json_at("memberships") == "\{}"
    if is_at_work {
      expect reply.text_at("error") == "out_of_date"
    } else {
      expect at_home("ann").client.get("/me").text_at("memberships.club.role") == "owner"
    }
  })
}

test "a split asks about a moved grant as if the move had first granted it" {
  with_server(() => {
    (first, second) = (at_home("old"), at_home("new"))
    give_role(first, "chess", "member")
    merge = first.merge(second)
    _ = at_home("old").merge(at_work("ann"))
    expect try_move(first, "chess", second).status() == 204

    asked = staff_split(merge)
    expect members("chess") == [second.identity] and asked.int_at("decisions.size") == 1
    expect asked.text_at("decisions.0.question.held_by") == second.identity
    expect asked.text_at("decisions.0.question.move_to") == first.identity

    expect staff_answer(asked.text_at("decisions.0.id"), "accept").status() == 204
    expect members("chess") == [first.identity]
  })
}

test "a move to a work identity, or onto a role from before the merge, only gets a notice" {
  is_at_work = each(false, true)
  with_server(() => {
    (home, to) = (at_home("ann"), if is_at_work { at_work("bo") } else { at_home("bo") })
    give_role(home, "chess", "admin")
    if not is_at_work { give_role(to, "chess", "viewer") }
    merge = home.merge(to)
    expect try_move(home, "chess", to).status() == 204

    expect staff_split(merge).int_at("decisions.size") == 1
    _ = expect_notice(home, to)
    expect members("chess") == [to.identity] and members("chess", "role") == ["admin"]
  })
}

test "a decision about a grant that has been moved can only be declined, even if it's moved back" {
  is_moved_back = each(false, true)
  with_server(() => {
    (home, second) = (at_home("ann"), at_home("ann2"))
    _ = home.merge(second)
    mistake = at_home("ann").merge(at_home("bo"))
    give_role(home, "club", "member")
    id = staff_split(mistake).text_at("decisions.0.id")
    expect try_move(home, "club", second).status() == 204
    if is_moved_back { expect try_move(second, "club", home).status() == 204 }

    expect listed("/decisions?limit=1", "id") == [id]
    expect conflict(staff_answer(id, "accept")) == "out_of_date"
    expect staff_answer(id, "decline").status() == 204
    expect members("club") == [if is_moved_back { home.identity } else { second.identity }]
  })
}

test "a decision shows its role, and can't be accepted while the grant has another" {
  with_server(() => {
    (first, second, bo) = (at_home("old"), at_home("new"), at_home("bo"))
    _ = first.merge(second)
    give_role(first, "chess", "owner")
    mistake = at_home("new").merge(bo)
    give_role(second, "chess", "viewer")
    expect staff_split(mistake).int_at("decisions.size") == 1
    asked = staff().get("/decisions")
    id = asked.text_at("items.0.id")

    expect try_move(first, "chess", second).status() == 204
    expect conflict(staff_answer(id, "accept")) == "out_of_date"
    expect members("chess") == [second.identity] and members("chess", "role") == ["owner"]
    expect staff().get("/decisions").body == asked.body
    expect asked.text_at("items.0.question.role") == "viewer"

    give_role(second, "chess", "viewer")
    expect staff_answer(id, "accept").status() == 204
    expect members("chess") == [bo.identity] and members("chess", "role") == ["viewer"]
  })
}

// Expects staff's one decision to be the notice that `giver`'s admin grant went to `receiver`.
// Returns its id.
fn expect_notice(giver: Person, receiver: Person) -> Text {
  queue = staff().get("/decisions")
  expected = json.object()
    .put("type", "moved_membership")
    .put("group", "chess")
    .put("role", "admin")
    .put("moved_from", giver.identity)
    .put("moved_to", receiver.identity)

  expect queue.int_at("items.size") == 1 and queue.json_at("items.0.question") == expected.finish()
  queue.text_at("items.0.id")
}

test "a split tells staff of a grant that was moved between its sides, and no answer changes it" {
  (had, given) = (each("viewer", "owner"), each("accept", "decline"))
  with_server(() => {
    (ann, bo) = (at_home("ann"), at_home("bo"))
    give_role(ann, "chess", "admin")
    give_role(bo, "chess", had)
    merge = ann.merge(bo)
    expect try_move(ann, "chess", bo).status() == 204
    expect staff_split(merge).int_at("decisions.size") == 1

    kill()
    start([])
    id = expect_notice(ann, bo)
    expect staff_answer(id, given).status() == 204
    expect listed("/decisions?limit=1", "id").is_empty() and members("chess") == [bo.identity]
    expect members("chess", "role") == [if had == "owner" { "owner" } else { "admin" }]
  })
}

test "a split opens no notice if it already asks whether to move the receiver's grant" {
  with_server(() => {
    (ann, bo) = (at_home("ann"), at_home("bo"))
    give_role(ann, "chess", "admin")
    merge = ann.merge(bo)
    expect try_move(ann, "chess", bo).status() == 204

    asked = staff_split(merge)
    expect asked.int_at("decisions.size") == 1
    expect asked.text_at("decisions.0.question.type") == "membership"
    expect asked.text_at("decisions.0.question.move_to") == ann.identity
    expect asked.text_at("decisions.0.question.role") == "admin"
  })
}

// Returns Ann's two identities, and their merge.
fn settled_to_work() -> (Person, Person, Text) {
  (ann, work) = (at_home("ann"), at_work("ann"))
  give_role(ann, "chess", "admin")
  merge = ann.merge(work)
  expect settle("chess").status() == 200
  (ann, work, merge)
}

test "a notice is only for staff, and outlasts a reclaim and a new owner" {
  with_server(() => {
    (ann, work, merge) = settled_to_work()
    expect ann.split(merge).int_at("decisions.size") == 0
    id = expect_notice(ann, work)
    for person in [ann, work] {
      expect person.decision_count() == 0 and person.answer(id, "accept").status() == 404
    }

    expect reclaim(work).status() == 200
    expect staff().delete("/groups/chess/owner").status() == 204
    expect name_owner("chess").status() == 200
    expect expect_notice(ann, work) == id

    expect staff_answer(id, "accept").status() == 204
    for person in [ann, next_holder_of("ann")] {
      expect history_of(person).text_at("items.0.what.decision") == id
      expect not person.client.get("/me/history").contains(id)
    }
  })
}

test "a reclaim opens no notice" {
  with_server(() => {
    (_, work, _) = settled_to_work()
    expect reclaim(work).status() == 200 and listed("/decisions?limit=1", "id").is_empty()
  })
}

test "a notice is only for a grant that crossed that split, since that merge" {
  with_server(() => {
    (first, second) = (at_home("old"), at_home("new"))
    give_role(first, "chess", "admin")
    give_role(second, "chess", "viewer")
    (between, with_bo) = (first.merge(second), at_home("new").merge(at_home("bo")))
    expect try_move(first, "chess", second).status() == 204

    expect staff_split(with_bo).int_at("decisions.size") == 0
    expect staff_split(between).status() == 200
    id = expect_notice(first, second)
    expect first.split(at_home("old").merge(at_home("new"))).status() == 200
    expect expect_notice(first, second) == id
  })
}

test "a split opens a notice for each time that a grant crossed it" {
  with_server(() => {
    (ann, bo) = (at_home("ann"), at_home("bo"))
    give_role(ann, "chess", "admin")
    give_role(bo, "chess", "viewer")
    merge = ann.merge(bo)
    expect try_move(ann, "chess", bo).status() == 204
    give_role(ann, "chess", "member")
    expect try_move(ann, "chess", bo).status() == 204

    expect staff_split(merge).int_at("decisions.size") == 2
    for (field, expected) in [
      ("type", "moved_membership"),
      ("moved_from", ann.identity),
      ("moved_to", bo.identity),
    ] {
      expect listed("/decisions?limit=1", "question.{field}") == [expected, expected]
    }

    expect listed("/decisions?limit=1", "question.role") == ["admin", "member"]
    expect members("chess") == [bo.identity] and members("chess", "role") == ["admin"]
  })
}

test "a grant that an accepted decision took across a split gets no notice" {
  with_server(() => {
    (ann, work) = (at_home("ann"), at_work("ann"))
    first = ann.merge(work)
    give_role(ann, "chess", "admin")
    id = staff_split(first).text_at("decisions.0.id")
    second = at_home("ann").merge(at_work("ann"))
    expect staff_answer(id, "accept").status() == 204

    expect staff_split(second).int_at("decisions.size") == 0
    expect members("chess") == [work.identity] and members("chess", "role") == ["admin"]
  })
}

test "a grant that crossed by way of an identity that has been reclaimed gets no notice" {
  with_server(() => {
    (ann, bo, work) = (at_home("ann"), at_home("bo"), at_work("ann"))
    give_role(ann, "chess", "member")
    give_role(bo, "chess", "admin")
    mistake = ann.merge(bo)
    _ = at_home("ann").merge(work)
    expect try_move(ann, "chess", work).status() == 204
    expect try_move(work, "chess", bo).status() == 204

    expect reclaim(work).int_at("decisions.size") == 0
    expect staff_split(mistake).int_at("decisions.size") == 0
    expect members("chess") == [bo.identity] and members("chess", "role") == ["admin"]
  })
}
