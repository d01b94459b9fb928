// Groups that an employer owns. Only that employer's identities can be in one, so reclaiming a
// leaver's identity takes them out of them all.
import error
import json { Json }
import server/saved_state { Tx }
import ./accounts
import ./callers { check_role, staff_role }
import ./decisions/answers
import ./memberships { Cause, changes_only, records_grants }
import ./state { Owner, State }
import ./values { IdentityId, Label, Name, Role }

// What becomes of a group's personal grants when it gets an owner, oldest identity first.
pub data Plan { moved: List<Moved> = [], revoked: List<Revoked> = [] }
pub Plan is Json

pub data Moved { identity: IdentityId, role: Role, to: IdentityId }
pub data Revoked { identity: IdentityId, role: Role }

// Fails with 409 if the group can't be given to that employer. Callers rely on the order of the
// refusals.
pub fn plan_for(state: State, group: Name, employer: Label, settle: Bool) -> Plan {
  claim if state.owners.row(group) is some(present) {
    succeeds == (present.employer == employer)
      and if succeeds { result.moved.is_empty() and result.revoked.is_empty() }
  }

  // Settling is allowed if no other employer is in the group, and none of this one's is full.
  claim if settle and state.owners.row(group) is none and can_settle(state, group, employer) {
    succeeds
  }

  claim if succeeds { is_sound(state, group, employer, result) }
  claim if succeeds and not settle { result.moved.is_empty() and result.revoked.is_empty() }
  claim if succeeds and state.owners.row(group) is none {
    every id: IdentityId {
      state.memberships.row((id, group)) is none
        or state.works_for(id, employer)
        or result.lists(id)
    }
  }

  if state.owners.get(group) is some(owner) {
    if owner.employer == employer { return Plan {} }
    fail error.conflict("Another employer owns that group.", code: "other_owner")
  }

  var plan = Plan {}
  rows = state.memberships.all_with_key(it => it.group, group).to_list()
  for done, ((identity, _), held) in rows {
    invariant is_sound(state, group, employer, plan)
    invariant every i in 0..done {
      state.works_for(rows[i].0.0, employer) or plan.lists(rows[i].0.0)
    }

    if state.identity(identity).employer is some(other) {
      if other == employer { continue }
      fail error.conflict("Another employer's identity is in that group.", code: "other_employer")
    }

    match receiver(state, identity, employer) {
      some(to) => plan.moved.push(Moved { identity, role: held.role, to })
      none => plan.revoked.push(Revoked { identity, role: held.role })
    }
  }

  if not settle and not (plan.moved.is_empty() and plan.revoked.is_empty()) {
    fail error.conflict("That group has personal members to settle.", code: "personal_members")
  }

  for move in plan.moved { memberships.check_room(state, move.to, group) }
  plan
}

// The employer's oldest identity in the account that `personal` is in.
fn receiver(state: State, personal: IdentityId, employer: Label) -> IdentityId? {
  claim is_receiver(state, personal, employer, result)

  account = accounts.of_identity(state, personal)
  oldest = account.identities.first_where(id => state.identity(id).employer == employer)
  prove every id in account.identities {
    if state.works_for(id, employer) { oldest is some(to) and to <= id }
  }

  oldest
}

pub fn set_owner(
  edit state: State,
  edit tx: Tx,
  group: Name,
  employer: Label,
  settle: Bool,
) -> Plan {
  claim changes_only(group, old state, state)
    and state.owners.differs_only_at(old state.owners, group)
  claim state.keeps_history_of(old state) and records_grants(group, old state, state)
  claim if (old state).owners.row(group) is not none { identical(state, old state) }

  // It does what a preview says.
  claim if succeeds {
    (old tx).role == staff_role
      and state.owners.row(group)?.employer == employer
      and plan_for(old state, group, employer, settle) returns planned
      and identical(result, planned)
  }

  claim if succeeds and (old state).owners.row(group) is none {
    state.is_only_for(group, employer) and answers.closes_just_those_about(group, old state, state)
  }

  claim if succeeds { only_raises(group, result.moved, old state, state) }
  claim if succeeds {
    every move in result.moved { has_at_least(state, move.to, group, move.role) }
  }

  check_role(tx, staff_role)
  plan = plan_for(state, group, employer, settle)
  if state.owners.has(group) { return plan }

  cause = Cause { settled_for: employer }
  for done, grant in plan.revoked {
    invariant changes_only(group, old state, state) and identical(state.owners, old state.owners)
    invariant state.keeps_history_of(old state) and records_grants(group, old state, state)
    invariant only_raises(group, plan.moved, old state, state)
    invariant every i in 0..done {
      state.memberships.row((plan.revoked[i].identity, group)) is none
    }

    memberships.revoke(edit state, edit tx, grant.identity, group, cause)
  }

  // The highest go first, so that a receiver's role changes only once.
  moves = plan.moved.sorted_by(it => -it.role.rank)
  for done, move in moves {
    invariant changes_only(group, old state, state) and identical(state.owners, old state.owners)
    invariant state.keeps_history_of(old state) and records_grants(group, old state, state)
    invariant only_raises(group, plan.moved, old state, state)
    invariant every grant in plan.revoked { state.memberships.row((grant.identity, group)) is none }
    invariant every i in 0..done {
      state.memberships.row((moves[i].identity, group)) is none
        and has_at_least(state, moves[i].to, group, moves[i].role)
    }

    memberships.transfer(edit state, edit tx, move.identity, group, move.to, cause)
  }

  answers.decline_all_about(edit state, edit tx, group)
  state.owners.put(group, Owner { employer })
  plan
}

// Fails with 404 if the group has no owner.
pub fn remove_owner(edit state: State, tx: Tx, group: Name) {
  check_role(tx, staff_role)
  if not state.owners.has(group) { fail error.not_found() }
  state.owners.remove(group)
}

spec fn can_settle(state: State, group: Name, employer: Label) -> Bool {
  every id: IdentityId {
    is_member = state.memberships.row((id, group)) is not none
    if state.works_for(id, employer) {
      is_member or state.memberships.count_in(:under(id)) < 500
    } else {
      not is_member or state.is_personal(id)
    }
  }
}

spec fn Plan.lists(self, id: IdentityId) -> Bool {
  (any move in @moved { move.identity == id }) or any grant in @revoked { grant.identity == id }
}

// Whether it has only the group's personal grants, and moves just those that have a receiver.
spec fn is_sound(state: State, group: Name, employer: Label, plan: Plan) -> Bool {
  (every move in plan.moved {
    is_personal_grant(state, move.identity, group, move.role)
      and is_receiver(state, move.identity, employer, move.to)
  })
    and every grant in plan.revoked {
      is_personal_grant(state, grant.identity, group, grant.role)
        and is_receiver(state, grant.identity, employer, none)
    }
}

spec fn is_receiver(
  state: State,
  personal: IdentityId,
  employer: Label,
  found: IdentityId?,
) -> Bool {
  (if found is some(to) {
    accounts.are_joined(state, personal, to) and state.works_for(to, employer)
  })
    and every id: IdentityId {
      if accounts.are_joined(state, personal, id) and state.works_for(id, employer) {
        found is some(to) and to <= id
      }
    }
}

spec fn is_personal_grant(state: State, id: IdentityId, group: Name, role: Role) -> Bool {
  state.is_personal(id) and state.memberships.row((id, group))?.role == role
}

spec fn has_at_least(state: State, id: IdentityId, group: Name, role: Role) -> Bool {
  state.memberships.row((id, group)) is some(held) and held.role.rank >= role.rank
}

// Whether each new role is one that was moved there, and no employer's identity has a lower one.
spec fn only_raises(group: Name, moved: [Moved], before: State, after: State) -> Bool {
  every id: IdentityId {
    (was, now) = (before.memberships.row((id, group)), after.memberships.row((id, group)))
    (if now is some(held) {
      was?.role == held.role or any move in moved { move.to == id and move.role == held.role }
    })
      and if was is some(held) {
        before.is_personal(id) or has_at_least(after, id, group, held.role)
      }
  }
}
