// These tests break each rule in `State.rules` on purpose. The routes never do, so nothing else
// would notice if a rule were weakened or removed.
import ./events { MembershipChange }

const ann = IdentityId("ann")
const bo = IdentityId("bo")

fn record(edit state: State, identity: IdentityId, id: Stamp) {
  what = events.What.membership_changed(MembershipChange { group: "wiki", was: none, now: :owner })
  state.history.put((identity, id), Event { at: Moment.epoch(), by: "test", what })
}

// Ann and Bo have each just signed in, with a session that has their name.
fn two_people() -> State {
  var state = State {}
  for name in ["ann", "bo"] {
    id = IdentityId(name)
    identity = Identity {
      issuer: "mail",
      subject: name,
      employer: none,
      addresses: [],
      own_account: AccountId(name),
    }

    state.identities.insert(id, identity)
    state.sessions.insert(name, Session { identity: id, token_hash: name, started: Moment.epoch() })
    record(edit state, id, "1")
  }

  state
}

// Returns the name of the rule that this edit breaks, or "" if it's allowed.
fn broken(before: State, caller: Str, role: Int, make_edit: fn(edit State)) -> Text {
  var after = copy before, tx = saved_state.fake_tx(caller, Moment.epoch(), role)
  make_edit(edit after)
  saved_state.run_rules(before, after, edit tx)
  tx.broken_rule.map(rule => "{rule.text()}") else ""
}

fn broken_by_staff(make_edit: fn(edit State)) -> Text {
  broken(two_people(), "staff:sam", staff_role, make_edit)
}

fn grant_to_ann(edit state: State, recorded_under: IdentityId) {
  membership = Membership {
    role: :owner,
    granted_by: "test",
    granted_at: Moment.epoch(),
    first_granted: "2",
  }

  state.memberships.put((ann, "wiki"), membership)
  record(edit state, recorded_under, "2")
}

test "an identity keeps its login, its employer and its account id" {
  rule = "an identity keeps its login, its employer and its account id"
  expect broken_by_staff(state => state.identities.remove(ann)) == rule
  employed = Identity { ..two_people().identity(ann), employer: "acme" }
  expect broken_by_staff(state => state.identities.put(ann, employed)) == rule
}

test "only staff change memberships" {
  expect broken_by_staff(state => grant_to_ann(edit state, ann)) == ""
  role = each(customer_role, front_end_role)
  expect broken(two_people(), "ann", role, state => grant_to_ann(edit state, ann))
    == "only staff change memberships"
}

fn take_from_bo(edit state: State) {
  state.memberships.remove((bo, "wiki"))
  record(edit state, bo, "2")
}

test "no membership is moved off an employer's identity" {
  var before = two_people()
  held = Membership {
    role: :owner,
    granted_by: "test",
    granted_at: Moment.epoch(),
    first_granted: "1",
  }

  before.memberships.put((bo, "wiki"), held)
  employer: Label? = each(none, "acme")
  before.identities.put(bo, Identity { ..before.identity(bo), employer })

  expect broken(before, "staff:sam", staff_role, state => take_from_bo(edit state)) == ""
  moved = broken(before, "staff:sam", staff_role, state => {
    take_from_bo(edit state)
    grant_to_ann(edit state, ann)
  })

  expect moved
    == if employer is none { "" } else { "no membership is moved off an employer's identity" }
}

test "history is complete, and is never rewritten" {
  expect broken_by_staff(state => grant_to_ann(edit state, bo))
    == "every change is in its identity's history"
  expect broken_by_staff(state => state.history.remove((ann, "1"))) == "history is never rewritten"
}

fn set_for_ann(edit state: State, recorded_under: IdentityId) {
  state.settings.put((ann, "theme"), Setting {
    value: "dark",
    stamp: "2",
    changed_at: Moment.epoch(),
  })

  record(edit state, recorded_under, "2")
}

test "a setting is changed only by whoever is signed in as its identity, and is recorded" {
  rule = "a setting is changed only by whoever is signed in as its identity"
  expect broken(two_people(), "ann", customer_role, state => set_for_ann(edit state, ann)) == ""
  expect broken(two_people(), "bo", customer_role, state => set_for_ann(edit state, ann)) == rule
  expect broken_by_staff(state => set_for_ann(edit state, ann)) == rule
  expect broken(two_people(), "ann", customer_role, state => set_for_ann(edit state, bo))
    == "every change is in its identity's history"
}

fn link_ann_and_bo(edit state: State) {
  (first, second) = (End { identity: ann, session: "ann" }, End { identity: bo, session: "bo" })
  state.links.insert("2", Link { first, second, made_at: Moment.epoch() })
  for end in [first, second] {
    _ = state.sessions.update(end.session, session => { session.has_proved_a_merge = true })
    record(edit state, end.identity, "2")
  }
}

type BadProof = missing | used | stale | in_the_future | of_another_identity

test "a merge takes a new sign-in to each account" {
  expect broken(two_people(), "ann", customer_role, state => link_ann_and_bo(edit state)) == ""

  var before = two_people()
  id = each("ann", "bo")
  good = before.session(id)
  match each(BadProof.all) {
    :missing => before.sessions.remove(id)
    :used => before.sessions.put(id, Session { ..good, has_proved_a_merge: true })
    :stale => before.sessions.put(id, Session { ..good, started: good.started - 10m })
    :in_the_future => before.sessions.put(id, Session { ..good, started: good.started + 1s })
    :of_another_identity => before.sessions.put(id, Session { ..good, identity: IdentityId("cy") })
  }

  rule = "a merge takes a new sign-in to each account"
  expect broken(before, "ann", customer_role, state => link_ann_and_bo(edit state)) == rule
  expect broken_by_staff(state => link_ann_and_bo(edit state)) == rule
}

test "only the front end starts a session, and none is renewed" {
  rule = "only the front end starts a session, and none is renewed"
  new = Session { identity: bo, token_hash: "new", started: Moment.epoch() }
  expect broken(two_people(), "web", front_end_role, state => state.sessions.put("new", new)) == ""
  expect broken_by_staff(state => state.sessions.put("new", new)) == rule
  expect broken(two_people(), "web", front_end_role, state => state.sessions.put("ann", new))
    == rule
}

fn unlink_ann_and_bo(edit state: State) {
  state.links.remove("2")
  for identity in [ann, bo] { record(edit state, identity, "3") }
}

test "only staff or its own account undo a merge" {
  var before = two_people()
  link_ann_and_bo(edit before)
  cy = IdentityId("cy")
  before.identities.insert(cy, Identity {
    ..before.identity(bo),
    subject: "cy",
    own_account: AccountId("cy"),
  })

  before.sessions.insert("cy", Session { identity: cy, token_hash: "cy", started: Moment.epoch() })

  for (caller, role) in [("ann", customer_role), ("bo", customer_role), ("staff:sam", staff_role)] {
    expect broken(before, caller, role, state => unlink_ann_and_bo(edit state)) == ""
  }

  for (caller, role) in [("cy", customer_role), ("front-end:web", front_end_role)] {
    expect broken(before, caller, role, state => unlink_ann_and_bo(edit state))
      == "only staff or its own account undo a merge"
  }
}

type BadReclaim =
  | by_a_customer
  | of_a_personal_identity
  | keeps_a_link
  | keeps_a_session
  | erases_one

// Reclaims Bo's identity, which is merged with Ann's. Returns the rule that this breaks.
fn broken_by_reclaim(flaw: BadReclaim?) -> Text {
  var before = two_people()
  link_ann_and_bo(edit before)
  employer: Label? = if flaw == :of_a_personal_identity { none } else { "acme" }
  before.identities.put(bo, Identity { ..before.identity(bo), employer, reclaimed: "0" })
  role = if flaw == :by_a_customer { customer_role } else { staff_role }
  broken(before, "ann", role, state => {
    if flaw != :keeps_a_link { unlink_ann_and_bo(edit state) }
    if flaw != :keeps_a_session { state.sessions.remove("bo") }
    reclaimed: Stamp? = if flaw == :erases_one { none } else { "4" }
    state.identities.put(bo, Identity { ..state.identity(bo), reclaimed })
  })
}

test "a reclaim is by staff, cuts its identity off, and is never erased" {
  expect broken_by_reclaim(none) == ""
  expect broken_by_reclaim(each(BadReclaim.all))
    == "a reclaim is by staff, cuts its identity off, and is never erased"
}

fn own_wiki(edit state: State, employer: Label) { state.owners.put("wiki", Owner { employer }) }

test "only staff add or remove an owner, and none is replaced" {
  rule = "only staff add or remove an owner, and none is replaced"
  var owned = two_people()
  own_wiki(edit owned, "acme")

  role = each(customer_role, front_end_role, staff_role)
  expected = if role == staff_role { "" } else { rule }
  expect broken(two_people(), "ann", role, state => own_wiki(edit state, "acme")) == expected
  expect broken(owned, "ann", role, state => state.owners.remove("wiki")) == expected
  expect broken(owned, "ann", role, state => own_wiki(edit state, "bolt")) == rule
}

test "only its owner's identities are in a group, whichever comes first" {
  employer: Label? = each(none, "acme", "bolt")
  expected = if employer == "acme" { "" } else { "only its owner's identities are in a group" }
  var owned = two_people()
  owned.identities.put(ann, Identity { ..owned.identity(ann), employer })
  var joined = copy owned
  own_wiki(edit owned, "acme")
  grant_to_ann(edit joined, ann)

  expect broken(owned, "staff:sam", staff_role, state => grant_to_ann(edit state, ann)) == expected
  expect broken(joined, "staff:sam", staff_role, state => own_wiki(edit state, "acme")) == expected
}

fn leave_backlog(edit state: State, key: Stamp, identity: IdentityId) {
  state.backlogs.insert(key, Backlog {
    identity,
    at: Moment.epoch(),
    by: "test",
    reclaimed_before: none,
    account: [identity, ann],
    undone: [],
    keepers: [],
  })
}

test "an account waits for its backlog, unless it's for another reclaim" {
  rule = "an account waits for its backlog"
  var before = two_people()
  leave_backlog(edit before, "1", IdentityId("cy"))
  expect broken(before, "ann", customer_role, state => set_for_ann(edit state, ann)) == rule
  expect broken(before, "ann", customer_role, state => link_ann_and_bo(edit state)) == rule

  for (name, expected) in [("cy", rule), ("ann", "")] {
    new = Session { identity: IdentityId(name), token_hash: "new", started: Moment.epoch() }
    expect broken(before, "web", front_end_role, state => state.sessions.put("new", new))
      == expected
  }

  link_ann_and_bo(edit before)
  expect broken(before, "staff:sam", staff_role, state => unlink_ann_and_bo(edit state)) == rule
  reclaimed = broken(before, "staff:sam", staff_role, state => {
    unlink_ann_and_bo(edit state)
    leave_backlog(edit state, "2", bo)
  })

  expect reclaimed == ""
}
