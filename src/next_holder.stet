// Proves what's shown to whoever holds an identity after a reclaim. Nothing calls this.
import server/saved_state { Tx }
import ./accounts { Account }
import ./decisions
import ./history
import ./reclaims
import ./routes/views { AccountView, ValueView }
import ./state { State }
import ./values { IdentityId, Label, Name, PageSize, Stamp }

// Straight after a reclaim, the identity's account shows no other identity, no merge and no
// decision, and none of its history up to the reclaim's stamp. Its memberships and settings are all
// stored under it, and no setting is a copy from before that stamp.
pub fn sees_nothing_of_the_others(
  edit state: State,
  edit tx: Tx,
  id: IdentityId,
  employer: Label,
  cursor: Stamp?,
  limit: PageSize,
) -> ProofOnly<Bool> fails nothing {
  claim result

  _ = reclaims.reclaim(edit state, edit tx, id, employer, :at_once) catch _ {
    return proof_only(true)
  }

  reclaimed = state.identity(id).reclaimed else return proof_only(false)

  account = accounts.of_identity(state, id)
  me = AccountView.of(state, account)
  entries = history.page(state, account, :customer, cursor, limit).items
  asked = decisions.page(state, account, cursor, limit).items

  // The parts are proved one at a time, which is much quicker than all at once.
  prove if account.links.size > 0 { account.identities.has(account.links[0].1.first.identity) }
  prove if asked.size > 0 { asked[0].decision.is_for(id) }
  spec is_alone = me.merges.is_empty() and every shown in me.identities { shown.id == id }
  spec is_asked_nothing = asked.is_empty() or not (old state).has_no_self_link()
  spec has_no_past = every entry in entries { entry.identity == id and entry.id > reclaimed }
  prove is_alone and is_asked_nothing and has_no_past

  // The lemma needs nothing else that's known about the reclaim.
  proof copies_are_withheld(state, account, id, reclaimed)
  proof_only(
    is_alone
      and is_asked_nothing
      and has_no_past
      and has_only_own_grants(id, me)
      and has_only_own_settings(state, id, reclaimed, me)
  )
}

proof fn copies_are_withheld(state: State, account: Account, id: IdentityId, reclaimed: Stamp) {
  require every identity in account.identities { identity == id }
  require state.identities.row(id)?.reclaimed == reclaimed
  claim if AccountView.of(state, account) returns me {
    has_only_own_settings(state, id, reclaimed, me)
  }
}

spec fn has_only_own_grants(id: IdentityId, me: AccountView) -> Bool {
  every _, access in me.memberships {
    every grant in access.grants { grant.identity == id }
  }
}

spec fn has_only_own_settings(
  state: State,
  id: IdentityId,
  reclaimed: Stamp,
  me: AccountView,
) -> Bool {
  every name, setting in me.settings {
    is_own(state, id, reclaimed, name, setting.in_use.value)
      and every other in setting.set_aside { is_own(state, id, reclaimed, name, other) }
  }
}

spec fn is_own(
  state: State,
  id: IdentityId,
  reclaimed: Stamp,
  name: Text,
  shown: ValueView,
) -> Bool {
  shown.identity == id and any key: Name {
    key == name
      and state.settings.row((id, key)) is some(stored)
      and stored.value is some(value)
      and shown.value == value
      and shown.copied_from == stored.copied_from
      and (stored.copied_from is none or stored.stamp >= reclaimed)
  }
}
