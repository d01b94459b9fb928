// Groups that an employer owns. Only that employer's identities can be in one, so reclaiming a
// leaver's identity takes them out of them all.
import error
import server/saved_state { Tx }
import ./decisions
import ./state { check_role, Owner, staff_role, State }
import ./values { Label, Name }

pub fn set_owner(edit state: State, edit tx: Tx, group: Name, employer: Label) {
  check_role(tx, staff_role)
  if state.owners.get(group) is some(owner) {
    if owner.employer == employer { return }
    fail error.conflict("Another employer owns that group.", code: "other_owner")
  }

  members = state.memberships.all_with_key(it => it.group, group).keys()
  employers = members.map(((identity, _)) => state.identity(identity).employer)
  if employers.any(other => other is not none and other != employer) {
    fail error.conflict("Another employer's identity is in that group.", code: "other_employer")
  }

  if employers.any(other => other is none) {
    fail error.conflict("That group has personal members to settle.", code: "personal_members")
  }

  decisions.decline_all_about(edit state, edit tx, group)
  state.owners.put(group, Owner { employer })
}

// Fails with 404 if the group has no owner.
pub fn remove_owner(edit state: State, tx: Tx, group: Name) {
  check_role(tx, staff_role)
  if not state.owners.has(group) { fail error.not_found() }
  state.owners.remove(group)
}
