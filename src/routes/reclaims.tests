import json
import tasks
import server/scenarios
import ../scenes { at_home, at_work, give_role, reclaim, sign_in, staff, with_server }

with scenarios

test "access that came through an employer's identity leaves with it" {
  with_server(() => {
    (home, work) = (at_home("ann"), at_work("ann"))
    give_role(home, "wiki", "viewer")
    give_role(work, "wiki", "admin")
    _ = work.merge(home)
    give_role(work, "payroll", "member")
    give_role(home, "choir", "member")

    parts = reclaim(work)
    expect parts.json_at("accounts") == json.encode([work.account, home.account])
    expect parts.int_at("decisions.size") == 0
    expect work.client.get("/me").status() == 401

    left = home.client.get("/me")
    expect left.text_at("memberships.wiki.role") == "viewer" and not left.contains("payroll")
    expect left.text_at("memberships.choir.role") == "member"

    taken = at_work("ann").client.get("/me")
    expect taken.text_at("memberships.payroll.role") == "member" and not taken.contains("choir")
  })
}

test "the identity's next holder sees nothing of the customer's other identities" {
  with_server(() => {
    (home, work) = (at_home("ann"), at_work("ann"))
    home.set("phone", "private number")
    work.set("phone", "desk")
    merge = home.merge(work)
    home.set("diary", "private thoughts")
    _ = home.split(merge)
    expect work.decision_count() == 1 and work.client.get("/me/history").contains("private")

    _ = reclaim(work)
    holder = at_work("ann")
    for path in ["/me", "/me/history", "/me/decisions"] {
      seen = holder.client.get(path)
      expect seen.status() == 200
        and not seen.contains("private")
        and not seen.contains(home.identity)
    }

    expect holder.client.get("/me/history").text_at("items.0.what.type") == "reclaimed"
    expect staff().get("/accounts/{work.account}/history").contains("private number")
  })
}

test "the customer is asked about what they changed at work, and keeps their open decisions" {
  with_server(() => {
    other = at_home("other")
    merge = at_work("ann").merge(other)
    other.set("language", "fr")
    _ = other.split(merge)

    (home, work) = (at_home("ann"), at_work("ann"))
    _ = home.merge(work)
    work.set("theme", "dark")
    expect reclaim(work).text_at("decisions.0.question.offered") == "dark"
    expect home.decision_count() == 2 and at_work("ann").decision_count() == 0
  })
}

test "an account that was merged in by whoever controlled the identity is cut off too" {
  with_server(() => {
    _ = at_home("ann").merge(at_work("ann"))
    _ = at_work("ann").merge(at_home("boss"))
    expect reclaim(at_work("ann")).int_at("accounts.size") == 3
    expect at_home("ann").identity_count() == 1
  })
}

test "a membership isn't moved to an identity that has been reclaimed" {
  with_server(() => {
    (home, work) = (at_home("ann"), at_work("ann"))
    merge = home.merge(work)
    give_role(home, "club", "member")
    id = staff().post("/merges/{merge}/split", "").text_at("decisions.0.id")
    _ = reclaim(work)
    expect staff().post("/decisions/{id}", `{"answer":"accept"}`).text_at("error") == "out_of_date"
  })
}

test "only staff reclaim, and only for the identity's employer" {
  with_server(() => {
    (home, work) = (at_home("ann"), at_work("ann"))
    for person in [home, sign_in("sso", "bo", "globex", [])] {
      expect reclaim(person).text_at("error") == "not_the_employer"
    }

    path = "/identities/{work.identity}/reclaim"
    expect work.client.post(path, `{"employer":"acme"}`).status() == 403
  })
}

test "a merge that races a reclaim doesn't keep the employer's access" {
  with_server(() => {
    (home, work) = (at_home("ann"), at_work("ann"))
    give_role(work, "payroll", "admin")
    (asker, other) = if each(true, false) { (home, work) } else { (work, home) }
    (_, reclaimed) =
      simulate(only: [], () => tasks.all(() => asker.try_merge(other), () => reclaim(work)))
    expect reclaimed.status() == 200
    expect home.client.get("/me").json_at("memberships") == "\{}"
  })
}
