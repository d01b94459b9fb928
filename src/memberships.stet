// Roles in groups. Each is granted through one identity, and counts for whichever account that
// identity is in.
import error
import server/saved_state { Tx }
import ./accounts { Account }
import ./callers { check_role, staff_role }
import ./events { MembershipChange, What }
import ./history
import ./state { Membership, State }
import ./values { IdentityId, Label, Name, Role }

pub const max_per_identity = 500

// Why a role changed, if staff didn't simply grant or revoke it. This only goes in the history.
pub data Cause {
  settled_for: Label? = none,    // The employer that the group is being given to.
  moved_to: IdentityId? = none,  // The identity that `transfer` gives the role to.
}

pub fn grant(
  edit state: State,
  edit tx: Tx,
  identity: IdentityId,
  group: Name,
  role: Role,
  cause: Cause = Cause {},
) {
  claim state.memberships.differs_only_at(old state.memberships, (identity, group))
  claim if succeeds { state.memberships.row((identity, group))?.role == role }
  claim if succeeds and (old state).memberships.row((identity, group))?.role != role {
    records(old state, state, identity, group, role, cause)
  }

  check_role(tx, staff_role)
  check_owner(state, identity, group)

  earlier = state.memberships.get((identity, group))
  was = earlier?.role
  if was == role { return }
  check_room(state, identity, group)

  first_granted = earlier?.first_granted else tx.new_id()
  membership = Membership { role, granted_by: history.actor(tx), granted_at: tx.now, first_granted }
  state.memberships.put((identity, group), membership)
  history.record(edit state, edit tx, identity, cause.entry(group, was, role))
}

// Fails with 404 if there's no such identity, and with 409 if the group's owner isn't its employer.
fn check_owner(state: State, identity: IdentityId, group: Name) {
  employer = error.found(state.identities.get(identity)).employer
  if state.owners.get(group) is some(owned) and employer != owned.employer {
    fail error.conflict(
      "That group is only for its owner's identities.",
      code: "not_owners_identity",
    )
  }
}

// Fails with 409 if joining the group would take the identity past its limit.
pub fn check_room(state: State, identity: IdentityId, group: Name) {
  is_member = state.memberships.has((identity, group))
  if not is_member and state.memberships.count_under(identity) >= max_per_identity {
    fail error.conflict("That identity has too many memberships.", code: "too_many_memberships")
  }
}

pub fn revoke(
  edit state: State,
  edit tx: Tx,
  identity: IdentityId,
  group: Name,
  cause: Cause = Cause {},
) {
  claim state.memberships.differs_only_at(old state.memberships, (identity, group))
  claim if (old tx).role == staff_role
      and (old state).memberships.row((identity, group)) is not none {
    succeeds
      and state.memberships.row((identity, group)) is none
      and records(old state, state, identity, group, none, cause)
  }

  check_role(tx, staff_role)
  was = error.found(state.memberships.get((identity, group))).role
  state.memberships.remove((identity, group))
  history.record(edit state, edit tx, identity, cause.entry(group, was, none))
}

// An entry leaves out the parts of its cause that are none, and never has them as null.
fn Cause.entry(self, group: Name, was: Role?, now: Role?) -> What {
  owner = @settled_for.map(it => some(it))
  moved_to = @moved_to.map(it => some(it))
  :membership_changed(MembershipChange { group, was, now, owner, moved_to })
}

// Whether the identity's history has a new entry with the role that it had, `now` and the cause.
spec fn records(
  before: State,
  after: State,
  identity: IdentityId,
  group: Name,
  now: Role?,
  cause: Cause,
) -> Bool {
  change = MembershipChange {
    group,
    was: before.memberships.row((identity, group))?.role,
    now,
    owner: cause.settled_for.map(it => some(it)),
    moved_to: cause.moved_to.map(it => some(it)),
  }

  history.was_recorded(before, after, identity, :membership_changed(change))
}

// Moves a grant to another identity in its account. Callers rely on the order of the refusals.
pub fn move(edit state: State, edit tx: Tx, identity: IdentityId, group: Name, to: IdentityId) {
  claim if succeeds { was_moved(old state, state, identity, group, to) }
  claim if fails { identical(state, old state) }
  claim succeeds == ((old tx).role == staff_role and can_move(old state, identity, group, to))

  // Nothing that came through an employer's identity is passed on to another.
  claim if not (old state).is_personal(identity) {
    state.memberships.differs_only_at(old state.memberships, (identity, group))
  }

  check_role(tx, staff_role)
  role = error.found(state.memberships.get((identity, group))).role
  if not state.identities.has(to) { fail error.not_found() }
  if to == identity {
    fail error.conflict("That's the same identity.", code: "same_identity")
  }

  if not accounts.of_identity(state, identity).identities.has(to) {
    fail error.conflict("That identity is in another account.", code: "other_account")
  }

  check_room(state, to, group)
  check_owner(state, to, group)

  // The account would still have the role once the employer had reclaimed its identity.
  if state.identity(identity).employer is not none and would_raise(state, to, group, role) {
    fail error.conflict(
      "A role that came through an employer's identity has to leave with it.",
      code: "employers_identity",
    )
  }

  transfer(edit state, edit tx, identity, group, to)
}

spec fn can_move(state: State, identity: IdentityId, group: Name, to: IdentityId) -> Bool {
  own = state.memberships.row((to, group))
  state.memberships.row((identity, group)) is some(held)
    and state.identities.row(to) is not none
    and to != identity
    and accounts.are_joined(state, identity, to)
    and (own is not none or state.memberships.count_in(:under(to)) < 500)
    and (if state.owners.row(group) is some(owner) { state.works_for(to, owner.employer) })
    and (state.is_personal(identity) or (own?.role.rank else 0) >= held.role.rank)
}

// Whether the grant is gone, `to` has the higher of the two roles, and nothing else has changed but
// the history.
spec fn was_moved(
  before: State,
  after: State,
  identity: IdentityId,
  group: Name,
  to: IdentityId,
) -> Bool {
  (source, target) = ((identity, group), (to, group))
  identical(after, State { ..before, memberships: after.memberships, history: after.history })
    and before.memberships.row(source) is some(held)
    and after.memberships.row(source) is none
    and (if before.memberships.row(target) is some(own) and own.role.rank >= held.role.rank {
      identical(after.memberships.row(target), some(own))
    } else {
      after.memberships.row(target)?.role == held.role
    })
    and every key: (IdentityId, Name) {
      key == source
        or key == target
        or identical(after.memberships.row(key), before.memberships.row(key))
    }
}

// Revokes `identity`'s grant, and gives its role to `to` unless that has as high a one.
pub fn transfer(
  edit state: State,
  edit tx: Tx,
  identity: IdentityId,
  group: Name,
  to: IdentityId,
  cause: Cause = Cause {},
) {
  claim changes_only(group, old state, state) and identical(state.owners, old state.owners)
  claim state.keeps_history_of(old state) and records_grants(group, old state, state)

  role = error.found(state.memberships.get((identity, group))).role
  revoke(edit state, edit tx, identity, group, Cause { ..cause, moved_to: to })
  if would_raise(state, to, group, role) { grant(edit state, edit tx, to, group, role, cause) }
}

// Whether every account has the identities and settings that it had, and the same other groups.
pub spec fn changes_only(group: Name, before: State, after: State) -> Bool {
  identical(after, State {
    ..before,
    memberships: after.memberships,
    owners: after.owners,
    decisions: after.decisions,
    history: after.history,
  })
    and every key: (IdentityId, Name) {
      key.1 == group or identical(after.memberships.row(key), before.memberships.row(key))
    }
}

pub spec fn records_grants(group: Name, before: State, after: State) -> Bool {
  every id: IdentityId {
    identical(after.memberships.row((id, group)), before.memberships.row((id, group)))
      or after.has_more_history(before, id)
  }
}

fn would_raise(state: State, identity: IdentityId, group: Name, role: Role) -> Bool {
  own = state.memberships.get((identity, group)) else return true
  role.rank > own.role.rank
}

pub data Grant { identity: IdentityId, role: Role, granted_by: Text, granted_at: Moment }

// An account's place in one group. `role` is the highest of those in `grants`.
pub data Access { role: Role, grants: List<Grant> }

pub fn of_account(state: State, account: Account) -> Map<Name, Access> {
  // An account has a role only if that very role was granted through one of its own identities.
  claim every group, access in result {
    any identity in account.identities {
      state.memberships.row((identity, group))?.role == access.role
    }
  }

  // It lists every grant that came through them, and has that role or a higher one.
  claim every identity in account.identities { has_all_of(state, identity, result) }

  // Each grant that it lists is one of those, as it's stored.
  claim lists_only_grants(state, account.identities, result)

  var groups = Map<Name, Access>()
  for identity in account.identities { add_grants(state, identity, edit groups) }

  groups
}

fn add_grants(state: State, identity: IdentityId, edit groups: Map<Name, Access>) {
  claim every group, access in groups {
    (old groups).get(group)?.role == access.role
      or state.memberships.row((identity, group))?.role == access.role
  }

  claim every other: IdentityId {
    if has_all_of(state, other, old groups) { has_all_of(state, other, groups) }
  }

  claim has_all_of(state, identity, groups)
  claim every among: List<IdentityId> {
    if among.has(identity) and lists_only_grants(state, among, old groups) {
      lists_only_grants(state, among, groups)
    }
  }

  rows = state.memberships.all().under(identity).to_list()
  for done, ((_, group), membership) in rows {
    invariant every i in 0..done { counts_grant(groups, rows[i].0.1, identity, rows[i].1.role) }

    Membership { role, granted_by, granted_at, .. } = membership
    listed = Grant { identity, role, granted_by, granted_at }
    prove is_stored(state, group, listed)
    edit access = groups.get_or_insert(group, Access { role, grants: [] })
    if role.rank > access.role.rank { access.role = role }
    access.grants.push(listed)
  }
}

spec fn counts_grant(
  groups: Map<Name, Access>,
  group: Name,
  through: IdentityId,
  role: Role,
) -> Bool {
  groups.get(group) is some(access)
    and access.role.rank >= role.rank
    and any grant in access.grants { grant.identity == through }
}

spec fn has_all_of(state: State, identity: IdentityId, groups: Map<Name, Access>) -> Bool {
  every group: Name {
    if state.memberships.row((identity, group)) is some(held) {
      counts_grant(groups, group, identity, held.role)
    }
  }
}

spec fn lists_only_grants(
  state: State,
  identities: [IdentityId],
  groups: Map<Name, Access>,
) -> Bool {
  every group, access in groups {
    every grant in access.grants {
      identities.has(grant.identity) and is_stored(state, group, grant)
    }
  }
}

spec fn is_stored(state: State, group: Name, grant: Grant) -> Bool {
  state.memberships.row((grant.identity, group)) is some(held)
    and held.role == grant.role
    and held.granted_by == grant.granted_by
    and held.granted_at == grant.granted_at
}
