// An account as callers see it.
import json { Json }
import ../accounts { Account }
import ../state { AccountId, IdentityId, State }

data IdentityView {
  id: IdentityId,
  issuer: Text,
  subject: Text,
  employer: Text?,
  addresses: List<Text>,
}

IdentityView is Json { writes_null = true }

pub data AccountView { id: AccountId, identities: List<IdentityView> }
pub AccountView is Json

pub fn AccountView.of(state: State, account: Account) -> AccountView {
  AccountView {
    id: account.id(state),
    identities: account.identities.map(id => identity_view(state, id)),
  }
}

fn identity_view(state: State, id: IdentityId) -> IdentityView {
  identity = state.identity(id)
  IdentityView {
    id,
    issuer: identity.issuer,
    subject: identity.subject,
    employer: identity.employer,
    addresses: identity.addresses,
  }
}
