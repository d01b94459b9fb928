// Proves that moving a membership changes no account's roles. Nothing calls this.
import server/saved_state { Tx }
import ./accounts
import ./memberships
import ./new_owner { role_of }
import ./state { State }
import ./values { IdentityId, Name }

// `anyone`'s account has the role in `any_group` that it had, whether the move is made or refused.
pub fn move_changes_no_role(
  edit state: State,
  edit tx: Tx,
  identity: IdentityId,
  group: Name,
  to: IdentityId,
  anyone: IdentityId,
  any_group: Name,
) -> ProofOnly<Bool> fails nothing {
  claim result

  was = role_of(state, anyone, any_group)
  memberships.move(edit state, edit tx, identity, group, to) catch _ {}
  now = role_of(state, anyone, any_group)
  prove every id: IdentityId {
    accounts.are_joined(state, anyone, id) == accounts.are_joined(old state, anyone, id)
  }

  proof_only(now == was)
}
