import server/scenarios { kill, start, wait }
import ../scenes {
  Person, at_home, at_work, conflict, front_end, give_role, history_of, listed, members, name_owner,
  next_holder_of, other_staff, reclaim, staff, try_move, with_server,
}

with scenarios

test "a membership shows where it came from, until it's revoked" {
  with_server(() => {
    ann = at_work("ann")
    give_role(ann, "acme:wiki", "admin")
    me = ann.client.get("/me")
    expect me.text_at("memberships.acme:wiki.role") == "admin"
    expect me.text_at("memberships.acme:wiki.grants.0.identity") == ann.identity
    expect me.text_at("memberships.acme:wiki.grants.0.granted_by") == "staff:sam"

    path = "/identities/{ann.identity}/memberships/acme:wiki"
    expect staff().delete(path).status() == 204
    expect ann.client.get("/me").json_at("memberships") == "\{}"
    expect staff().delete(path).status() == 404
  })
}

test "only staff grant a role, and only through an identity" {
  with_server(() => {
    ann = at_work("ann")
    owner = `{"role":"owner"}`
    for client in [ann.client, front_end()] {
      expect client.put("/identities/{ann.identity}/memberships/wiki", owner).status() == 403
    }

    expect staff().put("/identities/{ann.account}/memberships/wiki", owner).status() == 404
    expect staff().put("/identities/{ann.identity}/memberships/Wiki", owner).status() == 404
  })
}

test "history has each change once, newest first, in pages" {
  with_server(() => {
    ann = at_work("ann")
    for role in ["viewer", "member", "member", "admin"] { give_role(ann, "wiki", role) }
    first = ann.client.get("/me/history?limit=2")
    expect first.json_at("items.0.what")
      == `{"type":"membership_changed","group":"wiki","was":"member","now":"admin"}`
    expect first.text_at("items.1.what.now") == "member"

    rest = staff().get("/accounts/{ann.account}/history?limit=2&from={first.text_at("next")}")
    expect rest.int_at("items.size") == 1 and rest.json_at("items.0.what.was") == "null"
    expect rest.json_at("next") == "null"
  })
}

// Ann's account, in which `first` has been merged with each of the others.
data Ann { first: Person, second: Person, work: Person }

fn merged_ann() -> Ann {
  ann = Ann { first: at_home("old"), second: at_home("new"), work: at_work("ann") }
  for other in [ann.second, ann.work] { _ = at_home("old").merge(other) }
  ann
}

const chess_changed = `{"type":"membership_changed","group":"chess",`

fn moved_entry(was: Str, to: Person) -> Text {
  "{chess_changed}\"was\":\"{was}\",\"now\":null,\"moved_to\":\"{to.identity}\"}"
}

test "a move takes a grant to another of the account's identities, and the history says where" {
  with_server(() => {
    Ann { first, second, .. } = merged_ann()
    give_role(first, "chess", "admin")
    expect try_move(first, "chess", second).status() == 204
    if each(false, true) {
      kill()
      start([])
    }

    me = first.client.get("/me")
    expect me.text_at("memberships.chess.role") == "admin"
    expect me.int_at("memberships.chess.grants.size") == 1
    expect me.text_at("memberships.chess.grants.0.identity") == second.identity
    expect members("chess") == [second.identity]

    history = history_of(first)
    expect history.text_at("items.0.identity") == second.identity
    expect history.json_at("items.0.what") == chess_changed + `"was":null,"now":"admin"}`
    expect history.text_at("items.1.identity") == first.identity
    expect history.json_at("items.1.what") == moved_entry("admin", second)
    expect try_move(first, "chess", second).status() == 404
  })
}

test "a move leaves a receiver's grant and history alone if it has as high a role" {
  role = each("viewer", "admin")
  with_server(() => {
    Ann { first, second, .. } = merged_ann()
    give_role(second, "chess", "admin")
    own_grant = staff().get("/groups/chess/members").body
    give_role(first, "chess", role)
    earlier = history_of(first).int_at("items.size")
    wait(1h)

    expect try_move(first, "chess", second, other_staff()).status() == 204
    expect staff().get("/groups/chess/members").body == own_grant
    history = history_of(first)
    expect history.int_at("items.size") == earlier + 1
    expect history.text_at("items.0.identity") == first.identity
    expect history.json_at("items.0.what") == moved_entry(role, second)
  })
}

test "a move that raises the receiver's role is the caller's grant, as of then" {
  with_server(() => {
    Ann { first, second, .. } = merged_ann()
    give_role(first, "chess", "admin")
    give_role(second, "chess", "viewer")
    earlier = history_of(first).int_at("items.size")
    wait(1h)

    expect try_move(first, "chess", second, other_staff()).status() == 204
    history = history_of(first)
    expect history.int_at("items.size") == earlier + 2
    expect history.text_at("items.0.identity") == second.identity
    expect history.json_at("items.0.what") == chess_changed + `"was":"viewer","now":"admin"}`
    expect members("chess") == [second.identity] and members("chess", "role") == ["admin"]
    expect members("chess", "granted_by") == ["staff:tess"]
    expect members("chess", "granted_at") == [history.text_at("items.0.at")]
  })
}

test "a grant that's moved to an employer's identity leaves with it, and the others stay" {
  with_server(() => {
    Ann { first, work, .. } = merged_ann()
    for group in ["lunch", "chess"] { give_role(first, group, "member") }
    expect try_move(first, "lunch", work).status() == 204

    expect staff().get("/identities?employer=acme").int_at("items.0.memberships") == 1
    me = first.client.get("/me")
    for group in ["lunch", "chess"] { expect me.text_at("memberships.{group}.role") == "member" }
    expect members("chess") == [first.identity]

    _ = reclaim(work)
    expect not first.client.get("/me").contains("lunch")
    holder = next_holder_of("ann").client
    expect holder.get("/me").text_at("memberships.lunch.role") == "member"
    for path in ["/me", "/me/history"] { expect not holder.get(path).contains(first.identity) }
  })
}

test "a refused move changes nothing" {
  with_server(() => {
    (Ann { first, second, .. }, bo) = (merged_ann(), at_home("bo"))
    give_role(first, "chess", "member")
    before = [first, bo].map(person => history_of(person).body)

    expect conflict(try_move(first, "chess", first)) == "same_identity"
    expect conflict(try_move(first, "chess", bo)) == "other_account"
    nobody = Person { ..bo, identity: "nobody" }
    for (source, to) in [(first, nobody), (nobody, first), (second, first), (second, second)] {
      expect try_move(source, "chess", to).status() == 404
    }

    expect staff().post("/identities/{first.identity}/memberships/chess/move", "\{}").status()
      == 400
    for caller in [first.client, front_end()] {
      expect try_move(first, "chess", second, caller).status() == 403
    }

    expect members("chess") == [first.identity]
    expect [first, bo].map(person => history_of(person).body) == before
  })
}

test "a move takes room under the receiver's limit only if it isn't in the group" {
  with_server(() => {
    Ann { first, second, work } = merged_ann()
    bo = at_home("bo")
    for person in [first, work, bo] { give_role(person, "chess", "member") }
    for i in 0..500 { give_role(second, "group-{i}", "viewer") }
    for source in [first, work] {
      expect conflict(try_move(source, "chess", second)) == "too_many_memberships"
    }

    expect conflict(try_move(bo, "chess", second)) == "other_account"
    expect members("chess") == [first.identity, work.identity, bo.identity]

    scenes.revoke(second, "group-0")
    give_role(second, "chess", "viewer")
    expect try_move(first, "chess", second).status() == 204
    expect members("chess") == [second.identity, work.identity, bo.identity]
    expect members("chess", "role") == ["member", "member", "member"]
  })
}

test "no role passes from an employer's identity, even to another of that employer's" {
  (is_at_work, own) = (each(false, true), each(none, "viewer", "member", "admin"))
  with_server(() => {
    Ann { first, work, .. } = merged_ann()
    to = if is_at_work { at_work("ann2") } else { at_home("ann2") }
    _ = at_home("old").merge(to)
    if own is some(role) { give_role(to, "payroll", role) }
    without_work = first.client.get("/me").json_at("memberships")
    give_role(work, "payroll", "member")

    reply = try_move(work, "payroll", to)
    if own is some("member" | "admin") {
      expect reply.status() == 204 and members("payroll") == [to.identity]
    } else {
      expect conflict(reply) == "employers_identity" and members("payroll").has(work.identity)
    }

    _ = reclaim(work)
    expect first.client.get("/me").json_at("memberships") == without_work
  })
}

test "a move doesn't let an outsider into an owned group" {
  with_server(() => {
    Ann { first, work, .. } = merged_ann()
    _ = name_owner("payroll")
    give_role(work, "payroll", "member")
    expect conflict(try_move(work, "payroll", first)) == "not_owners_identity"
    expect members("payroll") == [work.identity]
  })
}
