import server/scenarios { Reply, kill, start }
import ../scenes {
  Person, at_home, at_work, front_end, give_role, listed, name_owner, sign_in, staff, try_grant,
  with_server,
}

with scenarios

test "a group lists each grant, oldest identity first, with its account's present id" {
  with_server(() => {
    (work, bo, home) = (at_work("ann"), at_home("bo"), at_home("ann"))
    for person in [home, bo, work] { give_role(person, "wiki", "admin") }
    give_role(at_home("cy"), "wiki2", "viewer")
    merge = home.merge(work)

    path = "/groups/wiki/members?limit=2"
    expect listed(path, "identity") == [work.identity, bo.identity, home.identity]
    expect listed(path, "account") == [home.account, bo.account, home.account]
    _ = home.split(merge)
    expect listed(path, "account") == [work.account, bo.account, home.account]

    page = staff().get(path)
    granted_at = bo.client.get("/me").json_at("memberships.wiki.grants.0.granted_at")
    expect page.text_at("items.0.employer") == "acme"
    expect page.json_at("items.1")
      == "\{\"identity\":\"{bo.identity}\",\"issuer\":\"mail\",\"subject\":\"bo\",\"employer\":null,"
        + "\"account\":\"{bo.account}\",\"role\":\"admin\",\"granted_by\":\"staff:sam\","
        + "\"granted_at\":{granted_at}}"

    expect staff().get("/groups/wik/members").body == `{"items":[],"next":null}`
  })
}

const nothing_settled = `{"moved":[],"revoked":[]}`

fn at_bolt(name: Str) -> Person { sign_in("bolt-sso", name, "bolt", []) }

// Returns the code of a 409.
fn conflict(reply: Reply) -> Text {
  expect reply.status() == 409
  reply.text_at("error")
}

fn revoke(person: Person, group: Str) {
  expect staff().delete("/identities/{person.identity}/memberships/{group}").status() == 204
}

fn members(group: Str, field: Str = "identity") -> List<Text> {
  listed("/groups/{group}/members?limit=1", field)
}

fn has_no_owner(group: Str) -> Bool { staff().get("/groups/{group}/owner").status() == 404 }

test "an owned group is granted only through its owner's identities" {
  with_server(() => {
    (home, work) = (at_home("ann"), at_work("ann"))
    _ = home.merge(work)
    expect has_no_owner("acme:payroll")
    named = name_owner("acme:payroll")
    expect named.status() == 200 and named.body == nothing_settled

    for outsider in [home, at_bolt("bo"), sign_in("sso", "cy", "Acme", [])] {
      expect conflict(try_grant(outsider, "acme:payroll", "member")) == "not_owners_identity"
    }

    give_role(work, "acme:payroll", "member")
    again = name_owner("acme:payroll")
    expect again.status() == 200 and again.body == nothing_settled
    for other in ["bolt", "Acme"] {
      expect conflict(name_owner("acme:payroll", other)) == "other_owner"
    }

    kill()
    start([])
    expect staff().get("/groups/acme:payroll/owner").body == `{"employer":"acme"}`
    expect staff().get("/groups?employer=acme").body
      == `{"items":[{"group":"acme:payroll"}],"next":null}`
    expect members("acme:payroll") == [work.identity]
  })
}

test "only staff use the routes about groups and employers" {
  with_server(() => {
    (owner, body) = ("/groups/wiki/owner", `{"employer":"acme"}`)
    for client in [at_work("ann").client, front_end()] {
      for path in [
        owner,
        "/groups/wiki/members",
        "/groups?employer=acme",
        "/identities?employer=acme",
      ] {
        expect client.get(path).status() == 403
      }

      expect client.put(owner, body).status() == 403 and client.delete(owner).status() == 403
    }
  })
}

test "an employer's groups are listed in byte order" {
  with_server(() => {
    for group in ["b", "a_", "a:", "a9", "a10", "a", "a-"] {
      expect name_owner(group).status() == 200
    }

    expect name_owner("aa", "bolt").status() == 200
    expect listed("/groups?employer=acme&limit=2", "group")
      == ["a", "a-", "a10", "a9", "a:", "a_", "b"]
    expect listed("/groups?employer=Acme", "group").is_empty()
    expect staff().get("/groups").status() == 400
  })
}

test "an owned group survives a merge and a split, and is open to all once its owner is removed" {
  with_server(() => {
    (home, work) = (at_home("ann"), at_work("ann"))
    _ = name_owner("acme:payroll")
    give_role(work, "acme:payroll", "member")
    before = [home, work].map(person => person.client.get("/me").body)
    _ = home.split(home.merge(work))
    expect [home, work].map(person => person.client.get("/me").body) == before

    for status in [204, 404] {
      expect staff().delete("/groups/acme:payroll/owner").status() == status
    }

    expect has_no_owner("acme:payroll") and listed("/groups?employer=acme", "group").is_empty()
    expect members("acme:payroll") == [work.identity]
    give_role(home, "acme:payroll", "member")
  })
}

test "a group's decisions are declined when it gets an owner, and not when that's refused" {
  with_server(() => {
    (home, work) = (at_home("ann"), at_work("ann"))
    merge = home.merge(work)
    give_role(home, "wiki", "member")
    _ = home.split(merge)
    expect conflict(name_owner("wiki")) == "personal_members"
    revoke(home, "wiki")
    expect listed("/decisions?limit=1", "question.group") == ["wiki"]

    expect name_owner("wiki").body == nothing_settled
    expect listed("/decisions?limit=1", "id").is_empty()
  })
}
