import server/scenarios { wait }
import ../scenes { at_home, at_work, give_role, listed, reclaim, sign_in, staff, with_server }

with scenarios

test "an employer's identities are listed oldest first, each with its own grants" {
  with_server(() => {
    (home, work, bo) = (at_home("ann"), at_work("ann"), at_work("bo"))
    for other in ["Acme", "acme ", "bolt"] { _ = sign_in("other", other, other, []) }
    cy = at_work("cy")
    for group in ["wiki", "payroll"] { give_role(work, group, "member") }
    give_role(home, "chess", "member")
    _ = home.merge(work)

    expect listed("/identities?employer=acme&limit=2", "identity")
      == [work.identity, bo.identity, cy.identity]
    expect staff().get("/identities?employer=acme").json_at("items.0")
      == "\{\"identity\":\"{work.identity}\",\"issuer\":\"sso\",\"subject\":\"ann\","
        + "\"addresses\":[\"ann@acme.test\"],\"account\":\"{home.account}\","
        + "\"memberships\":2,\"reclaimed_at\":null}"

    expect staff().get("/identities?employer=acm").body == `{"items":[],"next":null}`
    for query in ["", "?employer="] { expect staff().get("/identities{query}").status() == 400 }
  })
}

test "an identity shows the time of its latest reclaim, whatever has happened since" {
  with_server(() => {
    for role in ["viewer", "admin"] {
      work = at_work("ann")
      _ = at_home("ann").merge(work)
      wait(1h)
      _ = reclaim(work)
      at = staff().get("/accounts/{work.account}/history").text_at("items.0.at")

      wait(1h)
      give_role(at_work("ann"), "wiki", role)
      expect listed("/identities?employer=acme", "reclaimed_at") == [at]
    }
  })
}
