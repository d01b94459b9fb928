// Proves what a group's getting an owner does to every account's roles. Nothing calls this.
import server/saved_state { Tx }
import ./accounts
import ./groups
import ./memberships
import ./state { State }
import ./values { IdentityId, Label, Name, Role }

// `anyone`'s account has no higher role in `group` than it had, and the same in any other group.
pub fn raises_no_role(
  edit state: State,
  edit tx: Tx,
  group: Name,
  employer: Label,
  settle: Bool,
  anyone: IdentityId,
  any_group: Name,
) -> ProofOnly<Bool> fails nothing {
  claim result

  was = role_of(state, anyone, any_group)
  _ = groups.set_owner(edit state, edit tx, group, employer, settle) catch _ {
    return proof_only(true)
  }

  now = role_of(state, anyone, any_group)
  prove every id: IdentityId {
    accounts.are_joined(state, anyone, id) == accounts.are_joined(old state, anyone, id)
  }

  prove every id: IdentityId {
    if accounts.are_joined(state, anyone, id)
        and state.memberships.row((id, any_group)) is some(held) {
      was is some(role) and held.role.rank <= role.rank
    }
  }

  proof_only(if any_group == group { (now?.rank else 0) <= (was?.rank else 0) } else { now == was })
}

pub fn role_of(state: State, identity: IdentityId, group: Name) -> Role? {
  claim if result is some(role) {
    any id: IdentityId {
      accounts.are_joined(state, identity, id) and state.memberships.row((id, group))?.role == role
    }
  }

  claim every id: IdentityId {
    if accounts.are_joined(state, identity, id)
        and state.memberships.row((id, group)) is some(held) {
      result is some(role) and role.rank >= held.role.rank
    }
  }

  memberships.of_account(state, accounts.of_identity(state, identity)).get(group)?.role
}
