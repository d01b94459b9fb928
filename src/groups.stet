// Groups that an employer owns. Only that employer's identities can be in one, so reclaiming a
// leaver's identity takes them out of them all.
import error
import json { Json }
import server/saved_state { Tx }
import ./accounts
import ./decisions
import ./memberships
import ./state { check_role, Owner, staff_role, State }
import ./values { IdentityId, Label, Name, Role }

// What becomes of a group's personal grants when it gets an owner, oldest identity first.
pub data Plan { moved: List<Moved> = [], revoked: List<Revoked> = [] }
pub Plan is Json

pub data Moved { identity: IdentityId, role: Role, to: IdentityId }
pub data Revoked { identity: IdentityId, role: Role }

// Fails with 409 if the group can't be given to that employer. Callers rely on the order of the
// refusals.
pub fn plan_for(state: State, group: Name, employer: Label, settle: Bool) -> Plan {
  if state.owners.get(group) is some(owner) {
    if owner.employer == employer { return Plan {} }
    fail error.conflict("Another employer owns that group.", code: "other_owner")
  }

  var plan = Plan {}
  rows = state.memberships.all_with_key(it => it.group, group).to_list()
  for ((identity, _), held) in rows {
    if state.identity(identity).employer is some(other) {
      if other == employer { continue }
      fail error.conflict("Another employer's identity is in that group.", code: "other_employer")
    }

    match receiver(state, identity, employer) {
      some(to) => plan.moved.push(Moved { identity, role: held.role, to })
      none => plan.revoked.push(Revoked { identity, role: held.role })
    }
  }

  if not settle and not (plan.moved.is_empty() and plan.revoked.is_empty()) {
    fail error.conflict("That group has personal members to settle.", code: "personal_members")
  }

  for move in plan.moved { memberships.check_room(state, move.to, group) }
  plan
}

// The employer's oldest identity in the account that `personal` is in.
fn receiver(state: State, personal: IdentityId, employer: Label) -> IdentityId? {
  account = accounts.of_identity(state, personal)
  account.identities.first_where(id => state.identity(id).employer == employer)
}

pub fn set_owner(
  edit state: State,
  edit tx: Tx,
  group: Name,
  employer: Label,
  settle: Bool,
) -> Plan {
  check_role(tx, staff_role)
  plan = plan_for(state, group, employer, settle)
  if state.owners.has(group) { return plan }

  for grant in plan.revoked {
    memberships.revoke(edit state, edit tx, grant.identity, group, owner: employer)
  }

  // The highest go first, so that a receiver's role changes only once.
  for move in plan.moved.sorted_by(it => -it.role.rank) {
    make_move(edit state, edit tx, group, employer, move)
  }

  decisions.decline_all_about(edit state, edit tx, group)
  state.owners.put(group, Owner { employer })
  plan
}

fn make_move(edit state: State, edit tx: Tx, group: Name, owner: Label, move: Moved) {
  memberships.revoke(edit state, edit tx, move.identity, group, owner, moved_to: move.to)
  if state.memberships.get((move.to, group)) is some(own) and own.role.rank >= move.role.rank {
    return
  }

  memberships.grant(edit state, edit tx, move.to, group, move.role, owner)
}

// Fails with 404 if the group has no owner.
pub fn remove_owner(edit state: State, tx: Tx, group: Name) {
  check_role(tx, staff_role)
  if not state.owners.has(group) { fail error.not_found() }
  state.owners.remove(group)
}
