// The requests and replies that several routes share.
import format
import json { Json }
import server/http
import ../accounts { Account }
import ../decisions { Open }
import ../events { Question }
import ../memberships { Access }
import ../settings { Held, Resolved }
import ../splits { Outcome }
import ../state { Decision, State }
import ../values { AccountId, IdentityId, Label, Name, PageSize }

pub data IdentityView {
  id: IdentityId,
  issuer: Text,
  subject: Text,
  employer: Text?,
  addresses: List<Text>,
}

pub IdentityView is Json { writes_null = true }

// `set_aside` has the values of the account's other identities, which a split would bring back.
pub data SettingView {
  in_use: format.Flat<ValueView>,
  kept_by_merge: Text?,
  set_aside: List<ValueView>,
}

pub data ValueView {
  value: Text,
  identity: IdentityId,
  changed_at: Moment,
  copied_from: IdentityId?,
}

data LinkView { id: Text, identities: List<IdentityId>, merged_at: Moment }

pub data AccountView {
  id: AccountId,
  identities: List<IdentityView>,
  merges: List<LinkView>,
  memberships: Map<Name, Access>,
  settings: Map<Text, SettingView>,
}

pub AccountView is Json

pub fn AccountView.of(state: State, account: Account) -> AccountView {
  claim result.identities.map(shown => shown.id) == account.identities
  claim result.merges.map(shown => shown.id) == account.links.map(row => row.0)
  claim identical(result.memberships, memberships.of_account(state, account))
  claim shows_settings(settings.of_account(state, account), result.settings)

  AccountView {
    id: account.id(state),
    identities: account.identities.map(id => identity_view(state, id)),
    merges: account.links.map(((id, link)) => LinkView {
      id,
      identities: link.ends(),
      merged_at: link.made_at,
    }),
    memberships: memberships.of_account(state, account),
    settings: setting_views(settings.of_account(state, account)),
  }
}

fn identity_view(state: State, id: IdentityId) -> IdentityView {
  identity = state.identity(id)
  IdentityView {
    id,
    issuer: identity.issuer,
    subject: identity.subject,
    employer: identity.employer,
    addresses: identity.addresses,
  }
}

fn setting_views(found: Map<Name, Resolved>) -> Map<Text, SettingView> {
  claim shows_settings(found, result)

  var views = Map<Text, SettingView>()
  for name, resolved in found {
    invariant every key, other in found {
      views.has(key) == (not _rest.has(key) and other.in_use.setting.value is not none)
    }

    invariant every shown_name, view in views {
      any key, other in found { key == shown_name and shows_setting(other, view) }
    }

    in_use = value_view(resolved.in_use) else continue
    views[name] = SettingView {
      in_use: format.Flat(in_use),
      kept_by_merge: resolved.in_use.kept_by,
      set_aside: resolved.set_aside.filter_map(value_view),
    }
  }

  views
}

// Returns none for a removal.
fn value_view(held: Held) -> ValueView? {
  setting = held.setting
  ValueView {
    value: try setting.value,
    identity: held.identity,
    changed_at: setting.changed_at,
    copied_from: setting.copied_from,
  }
}

// Whether each setting that has a value is shown, with where that came from, and nothing else is.
spec fn shows_settings(found: Map<Name, Resolved>, views: Map<Text, SettingView>) -> Bool {
  (every name, resolved in found {
    views.has(name) == (resolved.in_use.setting.value is not none)
  })
    and every name, view in views {
      any key, resolved in found { key == name and shows_setting(resolved, view) }
    }
}

spec fn shows_setting(resolved: Resolved, view: SettingView) -> Bool {
  shows_value(resolved.in_use, view.in_use.value)
    and view.kept_by_merge == resolved.in_use.kept_by
    and (every shown in view.set_aside {
      any held in resolved.set_aside { shows_value(held, shown) }
    })
    and every held in resolved.set_aside {
      held.setting.value is none or any shown in view.set_aside { shows_value(held, shown) }
    }
}

spec fn shows_value(held: Held, view: ValueView) -> Bool {
  held.setting.value is some(value)
    and view.value == value
    and view.identity == held.identity
    and view.changed_at == held.setting.changed_at
    and view.copied_from == held.setting.copied_from
}

pub data DecisionView is Json {
  id: Text,
  identity: IdentityId,
  merge: Text,
  opened_at: Moment,
  question: Question,
}

pub fn DecisionView.of(open: Open) -> DecisionView {
  Decision { identity, merge, opened_at, question } = open.decision
  DecisionView { id: open.id, identity, merge, opened_at, question }
}

// What staff are told of a split or a reclaim.
pub data Parts is Json { accounts: List<AccountId>, decisions: List<DecisionView> }

pub fn Parts.of(state: State, outcome: Outcome) -> Parts {
  Parts {
    accounts: outcome.parts.map(part => part.id(state)),
    decisions: outcome.opened.map(DecisionView.of),
  }
}

// `from` is the `next` of the page before.
pub data Paging is http.Query { from: Text?, limit: PageSize = 50 }

pub data OfEmployer is http.Query { employer: Label }

pub data Listing<T> { items: List<T>, next: Text? }
pub Listing<T: Json> is Json { writes_null = true }
