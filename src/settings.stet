// Settings. Each value is stored under the identity that the customer was signed in with, and is
// only ever overwritten through that identity. Where an account's identities have several values
// for one name, the one that was written, or kept by a merge, most recently is in use.
import error
import server/saved_state { Tx }
import ./accounts { Account }
import ./events { SettingChange }
import ./history
import ./state { Setting, State }
import ./values { IdentityId, Name, Stamp, Value }

pub const max_per_identity = 100

// One identity's value. `kept_by` is the latest merge that kept it since it was written.
pub data Held { identity: IdentityId, setting: Setting, kept_by: Stamp? }

pub fn Held.in_use_since(self) -> Stamp { @kept_by else @setting.stamp }

// All of an account's values for one name.
pub data Resolved { in_use: Held, set_aside: List<Held> = [] }

pub fn Resolved.value(self) -> Value? { @in_use.setting.value }

// A copy's value and a removal's name came through other identities. So when an identity changes
// hands, they stop counting, as its history does. That goes for every copy, since one that names
// this very identity may be a copy of a copy. Whatever reads a stored setting has to ask this.
fn is_withheld(state: State, identity: IdentityId, setting: Setting) -> Bool {
  (setting.copied_from is not none or setting.value is none)
    and state.identity(identity).was_reclaimed_after(setting.stamp)
}

pub fn of_account(state: State, account: Account) -> Map<Name, Resolved> {
  var found = Map<Name, Resolved>()
  for identity in account.identities {
    for ((_, name), setting) in state.settings.all().under(identity).to_list() {
      if is_withheld(state, identity, setting) { continue }
      keeper = account.links.last_where(((id, link)) => {
        id > setting.stamp and link.kept.get(name) == identity
      })

      var held = Held { identity, setting, kept_by: keeper.map(((id, _)) => copy id) }
      if edit found.get(name) is some(resolved) {
        if held.in_use_since() > resolved.in_use.in_use_since() {
          swap(edit held, edit resolved.in_use)
        }

        resolved.set_aside.push(held)
      } else {
        found[name] = Resolved { in_use: held }
      }
    }
  }

  found
}

// Sets a value for the account that `identity` is in, or removes it if `value` is none.
pub fn change(
  edit state: State,
  edit tx: Tx,
  identity: IdentityId,
  name: Name,
  value: Value?,
  copied_from: IdentityId? = none,
) {
  claim identical(state, State { ..old state, settings: state.settings, history: state.history })
  claim changes_only_those_of(identity, old state, state)
  claim state.keeps_history_of(old state)
  claim identical(state.settings, old state.settings) or state.has_more_history(old state, identity)

  account = accounts.of_identity(state, identity)
  if value is none and not account.identities.any(id => has_value(state, id, name)) { return }
  if value is not none and not has_room(state, identity, name) {
    fail error.conflict("That identity has too many settings.", code: "too_many_settings")
  }

  was = of_account(state, account).get(name)?.value()
  setting = Setting { value, stamp: tx.new_id(), changed_at: tx.now, copied_from }
  state.settings.put((identity, name), setting)
  drop_idle_removals(edit state, account, identity)
  change = SettingChange { name, was, now: value }
  history.record(edit state, edit tx, identity, :setting_changed(change))
}

fn has_value(state: State, identity: IdentityId, name: Name) -> Bool {
  state.settings.get((identity, name)) is some(setting) and is_value(state, identity, setting)
}

fn is_value(state: State, identity: IdentityId, setting: Setting) -> Bool {
  setting.value is not none and not is_withheld(state, identity, setting)
}

fn has_room(state: State, identity: IdentityId, name: Name) -> Bool {
  own = state.settings.all().under(identity).values()
  has_value(state, identity, name)
    or own.count(it => is_value(state, identity, it)) < max_per_identity
}

// A removal needs a row only while it hides another identity's value. Withheld rows go too.
fn drop_idle_removals(edit state: State, account: Account, identity: IdentityId) {
  claim identical(state, State { ..old state, settings: state.settings })
  claim changes_only_those_of(identity, old state, state)

  for (_, name) in state.settings.all().under(identity).keys() {
    if not account.identities.any(id => has_value(state, id, name)) {
      state.settings.remove((identity, name))
    }
  }
}

spec fn changes_only_those_of(identity: IdentityId, before: State, after: State) -> Bool {
  every key: (IdentityId, Name) {
    key.0 == identity or identical(after.settings.row(key), before.settings.row(key))
  }
}
