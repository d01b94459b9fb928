import server/scenarios
import ../scenes { at_work, front_end, give_role, staff, with_server }

with scenarios

test "a membership shows where it came from, until it's revoked" {
  with_server(() => {
    ann = at_work("ann")
    give_role(ann, "acme:wiki", "admin")
    me = ann.client.get("/me")
    expect me.text_at("memberships.acme:wiki.role") == "admin"
    expect me.text_at("memberships.acme:wiki.grants.0.identity") == ann.identity
    expect me.text_at("memberships.acme:wiki.grants.0.granted_by") == "staff:sam"

    path = "/identities/{ann.identity}/memberships/acme:wiki"
    expect staff().delete(path).status() == 204
    expect ann.client.get("/me").json_at("memberships") == "\{}"
    expect staff().delete(path).status() == 404
  })
}

test "only staff give_role, and only through an identity" {
  with_server(() => {
    ann = at_work("ann")
    owner = `{"role":"owner"}`
    for client in [ann.client, front_end()] {
      expect client.put("/identities/{ann.identity}/memberships/wiki", owner).status() == 403
    }

    expect staff().put("/identities/{ann.account}/memberships/wiki", owner).status() == 404
    expect staff().put("/identities/{ann.identity}/memberships/Wiki", owner).status() == 404
  })
}

test "history has each change once, newest first, in pages" {
  with_server(() => {
    ann = at_work("ann")
    for role in ["viewer", "member", "member", "admin"] { give_role(ann, "wiki", role) }
    first = ann.client.get("/me/history?limit=2")
    expect first.json_at("items.0.what")
      == `{"type":"membership_changed","group":"wiki","was":"member","now":"admin"}`
    expect first.text_at("items.1.what.now") == "member"

    rest = staff().get("/accounts/{ann.account}/history?limit=2&from={first.text_at("next")}")
    expect rest.int_at("items.size") == 1 and rest.json_at("items.0.what.was") == "null"
    expect rest.json_at("next") == "null"
  })
}
