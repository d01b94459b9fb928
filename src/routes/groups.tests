import server/scenarios
import ../scenes { at_home, at_work, give_role, listed, staff, with_server }

with scenarios

test "a group lists each grant, oldest identity first, with its account's present id" {
  with_server(() => {
    (work, bo, home) = (at_work("ann"), at_home("bo"), at_home("ann"))
    for person in [home, bo, work] { give_role(person, "wiki", "admin") }
    give_role(at_home("cy"), "wiki2", "viewer")
    merge = home.merge(work)

    path = "/groups/wiki/members?limit=2"
    expect listed(path, "identity") == [work.identity, bo.identity, home.identity]
    expect listed(path, "account") == [home.account, bo.account, home.account]
    _ = home.split(merge)
    expect listed(path, "account") == [work.account, bo.account, home.account]

    page = staff().get(path)
    granted_at = bo.client.get("/me").json_at("memberships.wiki.grants.0.granted_at")
    expect page.text_at("items.0.employer") == "acme"
    expect page.json_at("items.1")
      == "\{\"identity\":\"{bo.identity}\",\"issuer\":\"mail\",\"subject\":\"bo\",\"employer\":null,"
        + "\"account\":\"{bo.account}\",\"role\":\"admin\",\"granted_by\":\"staff:sam\","
        + "\"granted_at\":{granted_at}}"

    expect staff().get("/groups/wik/members").body == `{"items":[],"next":null}`
  })
}
