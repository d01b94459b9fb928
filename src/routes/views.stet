// The requests and replies that several routes share.
import json { Json }
import server/http
import ../accounts { Account }
import ../memberships { Access }
import ../settings
import ../state { Setting, State }
import ../values { AccountId, IdentityId, PageSize }

data IdentityView {
  id: IdentityId,
  issuer: Text,
  subject: Text,
  employer: Text?,
  addresses: List<Text>,
}

IdentityView is Json { writes_null = true }

data SettingView { value: Text, identity: IdentityId, changed_at: Moment }

data LinkView { id: Text, identities: List<IdentityId>, merged_at: Moment }

pub data AccountView {
  id: AccountId,
  identities: List<IdentityView>,
  merges: List<LinkView>,
  memberships: Map<Text, Access>,
  settings: Map<Text, SettingView>,
}

pub AccountView is Json

pub fn AccountView.of(state: State, account: Account) -> AccountView {
  AccountView {
    id: account.id(state),
    identities: account.identities.map(id => identity_view(state, id)),
    merges: account.links.map(((id, link)) => LinkView {
      id,
      identities: link.ends(),
      merged_at: link.made_at,
    }),
    memberships: memberships.of_account(state, account),
    settings: setting_views(state, account),
  }
}

fn identity_view(state: State, id: IdentityId) -> IdentityView {
  identity = state.identity(id)
  IdentityView {
    id,
    issuer: identity.issuer,
    subject: identity.subject,
    employer: identity.employer,
    addresses: identity.addresses,
  }
}

fn setting_views(state: State, account: Account) -> Map<Text, SettingView> {
  var views = Map<Text, SettingView>()
  for name, held in settings.of_account(state, account) {
    Setting { value, changed_at } = held.setting
    views[name] = SettingView { value, identity: held.identity, changed_at }
  }

  views
}

// `from` is the `next` of the page before.
pub data Paging is http.Query { from: Text?, limit: PageSize = 50 }

pub data Listing<T> { items: List<T>, next: Text? }
pub Listing<T: Json> is Json { writes_null = true }
