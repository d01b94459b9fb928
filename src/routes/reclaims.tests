import json
import tasks
import server/scenarios
import ../settings
import ../scenes {
  at_home, at_work, give_role, reclaim, sign_in, staff, staff_answer, staff_split, with_server,
}

with scenarios

test "access that came through an employer's identity leaves with it" {
  with_server(() => {
    (home, work) = (at_home("ann"), at_work("ann"))
    give_role(home, "wiki", "viewer")
    give_role(work, "wiki", "admin")
    _ = work.merge(home)
    give_role(work, "payroll", "member")
    give_role(home, "choir", "member")

    parts = reclaim(work)
    expect parts.json_at("accounts") == json.encode([work.account, home.account])
    expect parts.int_at("decisions.size") == 0
    expect work.client.get("/me").status() == 401

    left = home.client.get("/me")
    expect left.text_at("memberships.wiki.role") == "viewer" and not left.contains("payroll")
    expect left.text_at("memberships.choir.role") == "member"

    taken = at_work("ann").client.get("/me")
    expect taken.text_at("memberships.payroll.role") == "member" and not taken.contains("choir")
  })
}

test "the identity's next holder sees nothing of the customer's other identities" {
  with_server(() => {
    (home, work) = (at_home("ann"), at_work("ann"))
    home.set("phone", "private number")
    work.set("phone", "desk")
    merge = home.merge(work)
    home.set("diary", "private thoughts")
    _ = home.split(merge)
    expect work.decision_count() == 1 and work.client.get("/me/history").contains("private")

    _ = reclaim(work)
    holder = at_work("ann")
    for path in ["/me", "/me/history", "/me/decisions"] {
      seen = holder.client.get(path)
      expect seen.status() == 200
        and not seen.contains("private")
        and not seen.contains(home.identity)
    }

    expect holder.client.get("/me/history").text_at("items.0.what.type") == "reclaimed"
    expect staff().get("/accounts/{work.account}/history").contains("private number")
  })
}

test "the next holder doesn't see a value that a decision copied to the identity" {
  with_server(() => {
    (home, work) = (at_home("ann"), at_work("ann"))
    work.set("desk", "12")
    merge = home.merge(work)
    home.set("diary", "private thoughts")
    _ = home.split(merge)
    work.accept_oldest()
    expect work.value_of("diary") == "private thoughts"

    _ = reclaim(work)
    holder = at_work("ann")
    seen = holder.client.get("/me")
    expect not seen.contains("diary") and not seen.contains(home.identity)
    expect holder.value_of("desk") == "12" and home.value_of("diary") == "private thoughts"

    // A removal would be in the history if there were anything to remove.
    holder.remove("diary")
    expect holder.client.get("/me/history").int_at("items.size") == 1

    // A clash would show the value too. The holder's own copies count, as anyone's do.
    own = at_home("bo")
    own.set("diary", "bo's")
    merged = holder.try_merge(own)
    expect merged.int_at("clashes.settings.size") == 0
    own.set("diary", "bo's latest")
    _ = own.split(merged.text_at("id"))
    holder.accept_oldest()
    expect holder.value_of("diary") == "bo's latest"
  })
}

test "a copy of a copy is withheld too, though it names the reclaimed identity as its source" {
  with_server(() => {
    first = at_home("ann").merge(at_work("ann"))
    at_home("ann").set("diary", "private thoughts")
    _ = at_home("ann").split(first)
    second = at_home("spare").merge(at_work("ann"))
    at_work("ann").accept_oldest()
    _ = at_work("ann").split(second)

    work = at_work("ann")
    _ = at_home("spare").merge(work)
    work.accept_oldest()
    expect work.client.get("/me").text_at("settings.diary.copied_from") == work.identity

    _ = reclaim(work)
    expect at_work("ann").client.get("/me").json_at("settings") == "\{}"
  })
}

test "withheld copies don't count toward the next holder's limit" {
  with_server(() => {
    (home, work) = (at_home("ann"), at_work("ann"))
    for i in 1..settings.max_per_identity { work.set("s{i}", "a") }
    merge = home.merge(work)
    home.set("diary", "private thoughts")
    _ = home.split(merge)
    work.accept_oldest()

    _ = reclaim(work)
    at_work("ann").set("last", "a")
    expect at_work("ann").client.put("/me/settings/diary", `{"value":"a"}`).status() == 409
  })
}

test "a removal through a reclaimed identity doesn't hide the next holder's own value" {
  with_server(() => {
    (home, work) = (at_home("ann"), at_work("ann"))
    home.set("diary", "private thoughts")
    _ = home.merge(work)
    work.remove("diary")
    _ = reclaim(work)

    // Bo's value is hidden by a removal through his spare identity, until that's split off.
    at_home("bo").set("diary", "bo's")
    spare = at_home("bo").merge(at_home("spare"))
    at_home("spare").remove("diary")
    _ = at_home("bo").merge(at_work("ann"))
    _ = at_home("bo").split(spare)
    expect at_home("bo").value_of("diary") == "bo's"
  })
}

test "the customer is asked about what they changed at work, and keeps their open decisions" {
  with_server(() => {
    other = at_home("other")
    merge = at_work("ann").merge(other)
    other.set("language", "fr")
    _ = other.split(merge)

    (home, work) = (at_home("ann"), at_work("ann"))
    _ = home.merge(work)
    work.set("theme", "dark")
    expect reclaim(work).text_at("decisions.0.question.offered") == "dark"
    expect home.decision_count() == 2 and at_work("ann").decision_count() == 0
  })
}

test "an account that was merged in by whoever controlled the identity is cut off too" {
  with_server(() => {
    _ = at_home("ann").merge(at_work("ann"))
    _ = at_work("ann").merge(at_home("boss"))
    expect reclaim(at_work("ann")).int_at("accounts.size") == 3
    expect at_home("ann").identity_count() == 1
  })
}

test "open decisions pass to the first identity that it was merged with, not to a later one" {
  with_server(() => {
    mistake = at_work("ann").merge(at_home("spare"))
    at_home("spare").set("diary", "private thoughts")
    _ = at_home("spare").split(mistake)
    for name in ["ann", "boss"] { _ = at_work("ann").merge(at_home(name)) }

    _ = reclaim(at_work("ann"))
    expect at_home("ann").decision_count() == 1 and at_home("boss").decision_count() == 0
  })
}

test "a membership isn't moved to an identity that has been reclaimed" {
  with_server(() => {
    (home, work) = (at_home("ann"), at_work("ann"))
    merge = home.merge(work)
    give_role(home, "club", "member")
    id = staff_split(merge).text_at("decisions.0.id")
    _ = reclaim(work)
    expect staff_answer(id, "accept").text_at("error") == "out_of_date"
  })
}

test "only staff reclaim, and only for the identity's employer" {
  with_server(() => {
    (home, work) = (at_home("ann"), at_work("ann"))
    for person in [home, sign_in("sso", "bo", "globex", [])] {
      expect reclaim(person).text_at("error") == "not_the_employer"
    }

    path = "/identities/{work.identity}/reclaim"
    expect work.client.post(path, `{"employer":"acme"}`).status() == 403
  })
}

test "a merge that races a reclaim doesn't keep the employer's access" {
  with_server(() => {
    (home, work) = (at_home("ann"), at_work("ann"))
    give_role(work, "payroll", "admin")
    (asker, other) = if each(true, false) { (home, work) } else { (work, home) }
    (_, reclaimed) =
      simulate(only: [], () => tasks.all(() => asker.try_merge(other), () => reclaim(work)))
    expect reclaimed.status() == 200
    expect home.client.get("/me").json_at("memberships") == "\{}"
  })
}
