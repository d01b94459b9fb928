// Proves what's shown to whoever holds an identity after a reclaim. Nothing calls this.
import server/saved_state { Tx }
import ./accounts
import ./decisions
import ./history
import ./reclaims
import ./routes/views { AccountView }
import ./state { State }
import ./values { IdentityId, Label, Name, PageSize, Stamp }

// Straight after a reclaim, the identity's account shows no other identity, no merge and no
// decision, and none of its history up to the reclaim's stamp. Its memberships and settings are all
// stored under it, and no setting is a copy from before that stamp.
pub fn sees_nothing_of_the_others(
  edit state: State,
  edit tx: Tx,
  id: IdentityId,
  employer: Label,
  cursor: Stamp?,
  limit: PageSize,
) -> ProofOnly<Bool> fails nothing {
  claim result

  _ = reclaims.reclaim(edit state, edit tx, id, employer) catch _ { return proof_only(true) }
  reclaimed = state.identity(id).reclaimed else return proof_only(false)

  account = accounts.of_identity(state, id)
  me = AccountView.of(state, account)
  entries = history.page(state, account, :customer, cursor, limit).items
  asked = decisions.page(state, account, cursor, limit).items
  prove if account.links.size > 0 { account.identities.has(account.links[0].1.first.identity) }
  prove if asked.size > 0 { asked[0].decision.is_for(id) }
  proof_only(
    (every shown in me.identities { shown.id == id })
      and me.merges.is_empty()
      and (asked.is_empty() or not (old state).has_no_self_link())
      and (every entry in entries { entry.identity == id and entry.id > reclaimed })
      and (every _, access in me.memberships {
        every grant in access.grants { grant.identity == id }
      })
      and every name,
    setting in me.settings {
      in_use = setting.in_use.value
      in_use.identity == id
        and is_own(state, id, reclaimed, name, in_use.value)
        and every other in setting.set_aside {
          other.identity == id and is_own(state, id, reclaimed, name, other.value)
        }
    },
  )
}

spec fn is_own(state: State, id: IdentityId, reclaimed: Stamp, name: Text, shown: Text) -> Bool {
  any key: Name {
    key == name
      and state.settings.row((id, key)) is some(stored)
      and stored.value is some(value)
      and value == shown
      and (stored.copied_from is none or stored.stamp >= reclaimed)
  }
}
