import server/scenarios { Reply, kill, start, wait }
import ../scenes {
  Person, at_home, at_work, conflict, front_end, give_role, history_of, listed, members, name_owner,
  next_holder_of, reclaim, revoke, settle, sign_in, staff, staff_split, try_grant, with_server,
}

with scenarios

test "a group lists each grant, oldest identity first, with its account's present id" {
  with_server(() => {
    (work, bo, home) = (at_work("ann"), at_home("bo"), at_home("ann"))
    for person in [home, bo, work] { give_role(person, "wiki", "admin") }
    give_role(at_home("cy"), "wiki2", "viewer")
    merge = home.merge(work)

    path = "/groups/wiki/members?limit=2"
    expect listed(path, "identity") == [work.identity, bo.identity, home.identity]
    expect listed(path, "account") == [home.account, bo.account, home.account]
    _ = home.split(merge)
    expect listed(path, "account") == [work.account, bo.account, home.account]

    page = staff().get(path)
    granted_at = bo.client.get("/me").json_at("memberships.wiki.grants.0.granted_at")
    expect page.text_at("items.0.employer") == "acme"
    expect page.json_at("items.1")
      == "\{\"identity\":\"{bo.identity}\",\"issuer\":\"mail\",\"subject\":\"bo\",\"employer\":null,"
        + "\"account\":\"{bo.account}\",\"role\":\"admin\",\"granted_by\":\"staff:sam\","
        + "\"granted_at\":{granted_at}}"

    expect staff().get("/groups/wik/members").body == `{"items":[],"next":null}`
  })
}

const nothing_settled = `{"moved":[],"revoked":[]}`

fn at_bolt(name: Str) -> Person { sign_in("bolt-sso", name, "bolt", []) }

fn has_no_owner(group: Str) -> Bool { staff().get("/groups/{group}/owner").status() == 404 }

test "an owned group is granted only through its owner's identities" {
  with_server(() => {
    (home, work) = (at_home("ann"), at_work("ann"))
    _ = home.merge(work)
    expect has_no_owner("acme:payroll")
    named = name_owner("acme:payroll")
    expect named.status() == 200 and named.body == nothing_settled

    for outsider in [home, at_bolt("bo"), sign_in("sso", "cy", "Acme", [])] {
      expect conflict(try_grant(outsider, "acme:payroll", "member")) == "not_owners_identity"
    }

    give_role(work, "acme:payroll", "member")
    again = name_owner("acme:payroll")
    expect again.status() == 200 and again.body == nothing_settled
    for other in ["bolt", "Acme"] {
      expect conflict(name_owner("acme:payroll", other)) == "other_owner"
    }

    kill()
    start([])
    expect staff().get("/groups/acme:payroll/owner").body == `{"employer":"acme"}`
    expect staff().get("/groups?employer=acme").body
      == `{"items":[{"group":"acme:payroll"}],"next":null}`
    expect members("acme:payroll") == [work.identity]
  })
}

test "only staff use the routes about groups and employers" {
  with_server(() => {
    (owner, body) = ("/groups/wiki/owner", `{"employer":"acme"}`)
    for client in [at_work("ann").client, front_end()] {
      for path in [
        owner,
        "/groups/wiki/members",
        "/groups?employer=acme",
        "/identities?employer=acme",
      ] {
        expect client.get(path).status() == 403
      }

      expect client.put(owner, body).status() == 403 and client.delete(owner).status() == 403
      expect client.post("{owner}/preview", body).status() == 403
    }
  })
}

test "an employer's groups are listed in byte order" {
  with_server(() => {
    for group in ["b", "a_", "a:", "a9", "a10", "a", "a-"] {
      expect name_owner(group).status() == 200
    }

    expect name_owner("aa", "bolt").status() == 200
    expect listed("/groups?employer=acme&limit=2", "group")
      == ["a", "a-", "a10", "a9", "a:", "a_", "b"]
    expect listed("/groups?employer=Acme", "group").is_empty()
    expect staff().get("/groups").status() == 400
  })
}

test "an owned group survives a merge and a split, and is open to all once its owner is removed" {
  with_server(() => {
    (home, work) = (at_home("ann"), at_work("ann"))
    _ = name_owner("acme:payroll")
    give_role(work, "acme:payroll", "member")
    before = [home, work].map(person => person.client.get("/me").body)
    _ = home.split(home.merge(work))
    expect [home, work].map(person => person.client.get("/me").body) == before

    for status in [204, 404] {
      expect staff().delete("/groups/acme:payroll/owner").status() == status
    }

    expect has_no_owner("acme:payroll") and listed("/groups?employer=acme", "group").is_empty()
    expect members("acme:payroll") == [work.identity]
    give_role(home, "acme:payroll", "member")
  })
}

test "a group's decisions are declined when it gets an owner, and not when that's refused" {
  with_server(() => {
    (home, work) = (at_home("ann"), at_work("ann"))
    merge = home.merge(work)
    give_role(home, "wiki", "member")
    _ = home.split(merge)
    expect conflict(name_owner("wiki")) == "personal_members"
    revoke(home, "wiki")
    expect listed("/decisions?limit=1", "question.group") == ["wiki"]

    expect name_owner("wiki").body == nothing_settled
    expect listed("/decisions?limit=1", "id").is_empty()
  })
}

fn try_preview(group: Str) -> Reply {
  staff().post("/groups/{group}/owner/preview", `{"employer":"acme"}`)
}

test "settling moves or revokes each personal grant, so that a reclaim is complete" {
  with_server(() => {
    (home, work, bo) = (at_home("ann"), at_work("ann"), at_home("bo"))
    _ = home.merge(work)
    for (person, role) in [(bo, "member"), (home, "admin"), (work, "viewer")] {
      give_role(person, "acme:wiki", role)
    }

    expect conflict(name_owner("acme:wiki")) == "personal_members"
    previewed = try_preview("acme:wiki")
    expect previewed.json_at("moved")
      == "[\{\"identity\":\"{home.identity}\",\"role\":\"admin\",\"to\":\"{work.identity}\"}]"
    expect previewed.json_at("revoked") == "[\{\"identity\":\"{bo.identity}\",\"role\":\"member\"}]"
    expect members("acme:wiki").size == 3 and has_no_owner("acme:wiki")

    expect settle("acme:wiki").body == previewed.body
    expect members("acme:wiki") == [work.identity] and members("acme:wiki", "role") == ["admin"]
    expect members("acme:wiki", "account") == [home.account]
    expect try_preview("acme:wiki").body == nothing_settled
    expect settle("acme:wiki").body == nothing_settled

    kill()
    start([])
    (history, changed) = (history_of(home), `{"type":"membership_changed","group":"acme:wiki",`)
    expect history.text_at("items.0.identity") == work.identity
    expect history.json_at("items.0.what")
      == changed + `"was":"viewer","now":"admin","owner":"acme"}`
    expect history.text_at("items.1.identity") == home.identity
    expect history.json_at("items.1.what")
      == changed + `"was":"admin","now":null,"owner":"acme","moved_to":"` + work.identity + `"}`
    expect history_of(bo).json_at("items.0.what")
      == changed + `"was":"member","now":null,"owner":"acme"}`

    _ = reclaim(work)
    expect home.client.get("/me").json_at("memberships") == "\{}"
    left = staff().get("/identities?employer=acme")
    expect left.text_at("items.0.account") == work.account
      and left.json_at("items.0.addresses") == "[]"
    expect left.int_at("items.0.memberships") == 1
      and left.json_at("items.0.reclaimed_at") != "null"

    holder = next_holder_of("ann").client
    expect holder.get("/me").text_at("memberships.acme:wiki.role") == "admin"
    for path in ["/me", "/me/history"] { expect not holder.get(path).contains(home.identity) }
  })
}

test "an account's grants all move to its oldest identity of the employer, in one entry" {
  with_server(() => {
    (home, second, bolt) = (at_home("ann"), at_home("ann2"), at_bolt("ann"))
    (work, newer) = (at_work("ann"), at_work("ann2"))
    for other in [newer, bolt, work, second] { _ = at_home("ann").merge(other) }
    for (person, role) in [(home, "member"), (second, "owner"), (newer, "viewer")] {
      give_role(person, "docs", role)
    }

    settled = settle("docs")
    for i, person in [home, second] {
      expect settled.text_at("moved.{i}.identity") == person.identity
      expect settled.text_at("moved.{i}.to") == work.identity
    }

    expect members("docs") == [work.identity, newer.identity]
    expect members("docs", "role") == ["owner", "viewer"]

    history = history_of(work)
    expect [0, 1, 2, 3].map(i => history.text_at("items.{i}.identity"))
      == [home.identity, work.identity, second.identity, newer.identity]
    expect history.json_at("items.1.what.was") == "null"
      and history.text_at("items.1.what.now") == "owner"
  })
}

test "a receiver that has as high a role keeps its grant, and gets no entry" {
  role = each("viewer", "admin")
  with_server(() => {
    (home, work) = (at_home("ann"), at_work("ann"))
    _ = home.merge(work)
    give_role(work, "docs", "admin")
    before = staff().get("/groups/docs/members").body
    give_role(home, "docs", role)
    wait(1h)

    expect settle("docs").text_at("moved.0.role") == role
    expect staff().get("/groups/docs/members").body == before
    history = history_of(work)
    expect history.text_at("items.0.what.moved_to") == work.identity
    expect history.text_at("items.1.identity") == home.identity
  })
}

test "settling is refused for the first reason that applies, and changes nothing" {
  with_server(() => {
    (home, work, bolt) = (at_home("ann"), at_work("ann"), at_bolt("bo"))
    _ = home.merge(work)
    for person in [home, bolt] { give_role(person, "joint", "member") }
    for i in 0..500 { give_role(work, "group-{i}", "viewer") }
    for reply in [name_owner("joint"), settle("joint"), try_preview("joint")] {
      expect conflict(reply) == "other_employer"
    }

    revoke(bolt, "joint")
    before = history_of(home).body
    expect conflict(name_owner("joint")) == "personal_members"
    for reply in [settle("joint"), try_preview("joint")] {
      expect conflict(reply) == "too_many_memberships"
    }

    expect members("joint") == [home.identity] and has_no_owner("joint")
    expect history_of(home).body == before

    // Raising a role takes no room, and two moves to one identity take only one place.
    give_role(home, "group-0", "admin")
    expect settle("group-0").status() == 200 and members("group-0", "role") == ["admin"]
    revoke(work, "group-0")
    _ = at_home("ann").merge(at_home("ann2"))
    give_role(at_home("ann2"), "joint", "member")
    expect settle("joint").int_at("moved.size") == 2

    give_role(bolt, "bolts", "member")
    _ = name_owner("bolts", "bolt")
    for reply in [settle("bolts"), try_preview("bolts")] { expect conflict(reply) == "other_owner" }
  })
}

test "settling declines the group's open decisions, and no others" {
  with_server(() => {
    (home, work) = (at_home("ann"), at_work("ann"))
    merge = home.merge(work)
    for group in ["acme:wiki", "chess"] { give_role(home, group, "member") }
    expect staff_split(merge).int_at("decisions.size") == 2

    expect settle("acme:wiki").text_at("revoked.0.identity") == home.identity
    expect members("acme:wiki").is_empty() and members("chess") == [home.identity]
    expect listed("/decisions?limit=1", "question.group") == ["chess"]
    history = home.client.get("/me/history")
    expect history.text_at("items.0.what.question.group") == "acme:wiki"
    expect history.text_at("items.0.what.answer") == "decline"
      and history.text_at("items.0.by") == "staff:sam"
  })
}
