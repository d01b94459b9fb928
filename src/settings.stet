// Settings. Each is stored under the identity that the customer was signed in with.
import error
import server/saved_state { Tx }
import ./accounts { Account }
import ./events { SettingChange }
import ./history
import ./state { Setting, State }
import ./values { IdentityId, Name, Value }

pub const max_per_identity = 100

pub data Held { identity: IdentityId, setting: Setting }

pub fn of_account(state: State, account: Account) -> Map<Name, Held> {
  var found = Map<Name, Held>()
  for identity in account.identities {
    for ((_, name), setting) in state.settings.all().under(identity).to_list() {
      found[name] = Held { identity, setting }
    }
  }

  found
}

// Sets a value for the account that `identity` is in, or removes it if `value` is none.
pub fn change(edit state: State, edit tx: Tx, identity: IdentityId, name: Name, value: Value?) {
  was = state.settings.get((identity, name))?.value
  if value is some(new) {
    if was is none and state.settings.count_under(identity) >= max_per_identity {
      fail error.conflict("That identity has too many settings.", code: "too_many_settings")
    }

    state.settings.put((identity, name), Setting { value: new, changed_at: tx.now })
  } else {
    if was is none { return }
    state.settings.remove((identity, name))
  }

  change = SettingChange { name, was, now: value }
  history.record(edit state, edit tx, identity, :setting_changed(change))
}
