// Settings. Each value is stored under the identity that the customer was signed in with, and is
// only ever overwritten through that identity. Where an account's identities have several values
// for one name, the one that was written, or kept by a merge, most recently is in use, unless it
// has been removed.
import error
import server/saved_state { Tx }
import ./accounts { Account }
import ./events { SettingChange }
import ./history
import ./state { Link, Setting, State }
import ./values { IdentityId, Name, Stamp, Value }

pub const max_per_identity = 100

// One identity's value. `kept_by` is the latest merge that kept it since it was written.
pub data Held { identity: IdentityId, setting: Setting, kept_by: Stamp? }

pub fn Held.in_use_since(self) -> Stamp { @kept_by else @setting.stamp }

// All of an account's values for one name.
pub data Resolved { in_use: Held, set_aside: List<Held> = [] }

pub fn Resolved.value(self) -> Value? { @in_use.setting.value }

// Whose value or removal it is that overrides `own`, which is what part of the account has once
// it's split off. The account may also have removals that never reached that part.
pub fn Resolved.source(self, account: Account, own: Resolved?) -> IdentityId {
  claim is_source(self, account, own?.in_use.identity, result)

  if @value() is none and own is some(back) {
    removals = (@set_aside + [@in_use]).filter(held => {
      held.setting.value is none
        and account.joined_to(held.identity, held.setting.stamp).has(back.in_use.identity)
    })

    spec all = @set_aside + [@in_use]
    prove every held in removals {
      reaches(account, held, back.in_use.identity) and any other in all { identical(other, held) }
    }

    prove every held in all {
      not reaches(account, held, back.in_use.identity)
        or any other in removals { identical(other, held) }
    }

    if removals.max_by(held => held.setting.stamp) is some(latest) {
      prove every held in removals { held.setting.stamp <= latest.setting.stamp }
      prove any held in removals { identical(held, latest) }
      return latest.identity
    }
  }

  @in_use.identity
}

// Whether `source` is the identity that an offer has to name. If the setting had been removed, and
// `holder`'s value comes back, that's who made the latest removal to reach it. Otherwise it's who
// has the value that was in use.
pub spec fn is_source(
  was: Resolved,
  account: Account,
  holder: IdentityId?,
  source: IdentityId,
) -> Bool {
  opaque
  all = was.set_aside + [was.in_use]
  if was.in_use.setting.value is none
      and holder is some(back)
      and (any held in all { reaches(account, held, back) }) {
    any latest in all {
      latest.identity == source and reaches(account, latest, back) and every held in all {
        not reaches(account, held, back) or held.setting.stamp <= latest.setting.stamp
      }
    }
  } else {
    source == was.in_use.identity
  }
}

// Whether `removal` is one, and was made in an account that had `holder`.
spec fn reaches(account: Account, removal: Held, holder: IdentityId) -> Bool {
  removal.setting.value is none
    and account.were_joined(removal.identity, holder, removal.setting.stamp)
}

// A copy's value and a removal's name came through other identities. So when an identity changes
// hands, they stop counting, as its history does. That goes for every copy, since one that names
// this very identity may be a copy of a copy. Whatever reads a stored setting has to ask this.
fn is_withheld(state: State, identity: IdentityId, setting: Setting) -> Bool {
  (setting.copied_from is not none or setting.value is none)
    and state.identity(identity).was_reclaimed_after(setting.stamp)
}

pub fn of_account(state: State, account: Account) -> Map<Name, Resolved> {
  // Each value came through one of the account's own identities, and the latest that hasn't been
  // removed is in use.
  claim every name, resolved in result { is_resolved(state, account, name, resolved) }

  // Every value that came through them is in use or set aside.
  claim every identity in account.identities { has_all_of(state, identity, result) }

  var found = Map<Name, Resolved>()
  for done, identity in account.identities {
    invariant every name, resolved in found { is_resolved(state, account, name, resolved) }
    invariant every i in 0..done { has_all_of(state, account.identities[i], found) }

    rows = state.settings.all().under(identity).to_list()
    for at, ((_, name), setting) in rows {
      invariant every key, resolved in found { is_resolved(state, account, key, resolved) }
      invariant every j in 0..at {
        not counts(state, identity, rows[j].1) or lists(found, rows[j].0.1, identity)
      }

      if is_withheld(state, identity, setting) { continue }
      var held = Held { identity, setting, kept_by: keeper(account, identity, name, setting) }
      if edit found.get(name) is some(resolved) {
        if displaces(state, account, name, held, resolved.in_use) {
          swap(edit held, edit resolved.in_use)
        }

        resolved.set_aside.push(held)
      } else {
        found[name] = Resolved { in_use: held }
      }
    }
  }

  found
}

// A value that a removal hides is never in use. And while the account has one that no removal
// hides, the setting doesn't go missing.
pub proof fn removals_hide_just_those(state: State, account: Account, name: Name, held: Held) {
  require is_held(state, account, name, held)
  claim if of_account(state, account) returns found {
    found.get(name) is some(resolved)
      and (resolved.in_use.setting.value is none
        or not hides(state, account, name, held, resolved.in_use))
      and (resolved.in_use.setting.value is not none or is_out_of_use(state, account, name, held))
  }

  prove every other: Held {
    if other.identity == held.identity and is_held(state, account, name, other) {
      identical(other, held)
    }
  }
}

fn displaces(state: State, account: Account, name: Name, held: Held, other: Held) -> Bool {
  is_gone = is_removed(state, account, name, held)
  if is_gone != is_removed(state, account, name, other) { return not is_gone }
  held.in_use_since() > other.in_use_since()
}

// Whether it's a removal, or a value that one hides. A removal only hides the values that its
// account had when it was made, whatever merges have followed.
fn is_removed(state: State, account: Account, name: Name, held: Held) -> Bool {
  claim result == is_out_of_use(state, account, name, held)

  held.setting.value is none
    or account.identities.any(identity => has_removed(state, account, name, identity, held))
}

fn has_removed(
  state: State,
  account: Account,
  name: Name,
  identity: IdentityId,
  held: Held,
) -> Bool {
  claim if account.identities.has(identity) {
    result == any removal: Held {
      removal.identity == identity and hides(state, account, name, removal, held)
    }
  }

  setting = state.settings.get((identity, name)) else return false
  if setting.value is not none or is_withheld(state, identity, setting) { return false }
  spec own = Held { identity, setting, kept_by: keeper(account, identity, name, setting) }
  prove if account.identities.has(identity) { is_held(state, account, name, own) }
  setting.stamp > held.in_use_since()
    and account.joined_to(identity, setting.stamp).has(held.identity)
}

fn keeper(account: Account, identity: IdentityId, name: Name, setting: Setting) -> Stamp? {
  claim is_last_to_keep(account, name, Held { identity, setting, kept_by: result })

  at = try account.links.find_last_where(((id, link)) => {
    id > setting.stamp and link.kept.get(name) == identity
  })

  account.links[at].0
}

// Sets a value for the account that `identity` is in, or removes it if `value` is none.
pub fn change(
  edit state: State,
  edit tx: Tx,
  identity: IdentityId,
  name: Name,
  value: Value?,
  copied_from: IdentityId? = none,
) {
  claim identical(state, State { ..old state, settings: state.settings, history: state.history })
  claim changes_only_those_of(identity, old state, state)
  claim state.keeps_history_of(old state)
  claim identical(state.settings, old state.settings) or state.has_more_history(old state, identity)

  // A value is stored as it was given, and says if it's a copy. The next holder's privacy rests on
  // that.
  claim if succeeds and value is not none and copied_from is none {
    state.settings.row((identity, name))?.value == value
  }

  claim if state.settings.row((identity, name)) is some(stored)
      and not identical((old state).settings.row((identity, name)), some(stored)) {
    stored.value == value and stored.copied_from == copied_from
  }

  // The identity's other values stay.
  claim only_drops_idle(old state, state, identity, except: name)

  account = accounts.of_identity(state, identity)
  if value is none and not account.identities.any(id => has_value(state, id, name)) { return }
  if value is not none and not has_room(state, identity, name) {
    fail error.conflict("That identity has too many settings.", code: "too_many_settings")
  }

  was = of_account(state, account).get(name)?.value()
  setting = Setting { value, stamp: tx.new_id(), changed_at: tx.now, copied_from }
  state.settings.put((identity, name), setting)
  drop_idle_removals(edit state, account, identity)
  change = SettingChange { name, was, now: value }
  history.record(edit state, edit tx, identity, :setting_changed(change))
}

fn has_value(state: State, identity: IdentityId, name: Name) -> Bool {
  state.settings.get((identity, name)) is some(setting) and is_value(state, identity, setting)
}

fn is_value(state: State, identity: IdentityId, setting: Setting) -> Bool {
  setting.value is not none and not is_withheld(state, identity, setting)
}

fn has_room(state: State, identity: IdentityId, name: Name) -> Bool {
  own = state.settings.all().under(identity).values()
  has_value(state, identity, name)
    or own.count(it => is_value(state, identity, it)) < max_per_identity
}

// A removal needs a row only while it hides another identity's value. Withheld rows go too.
fn drop_idle_removals(edit state: State, account: Account, identity: IdentityId) {
  claim identical(state, State { ..old state, settings: state.settings })
  claim changes_only_those_of(identity, old state, state)
  claim if account.identities.has(identity) {
    only_drops_idle(old state, state, identity, except: none)
  }

  for (_, name) in state.settings.all().under(identity).keys() {
    if not account.identities.any(id => has_value(state, id, name)) {
      state.settings.remove((identity, name))
    }
  }
}

spec fn changes_only_those_of(identity: IdentityId, before: State, after: State) -> Bool {
  every key: (IdentityId, Name) {
    key.0 == identity or identical(after.settings.row(key), before.settings.row(key))
  }
}

// Whether each of the identity's rows is as it was, or was dropped and had no value that counts.
spec fn only_drops_idle(before: State, after: State, identity: IdentityId, except: Name?) -> Bool {
  every name: Name {
    name == except
      or identical(after.settings.row((identity, name)), before.settings.row((identity, name)))
      or (after.settings.row((identity, name)) is none
        and before.settings.row((identity, name)) is some(was)
        and (was.value is none or not counts(before, identity, was)))
  }
}

// Whether a stored setting is one that its identity's present holder may see.
pub spec fn counts(state: State, identity: IdentityId, setting: Setting) -> Bool {
  is_own_value = setting.value is not none and setting.copied_from is none
  is_own_value or not (state.identities.row(identity)?.reclaimed is some(at) and setting.stamp < at)
}

spec fn is_resolved(state: State, account: Account, name: Name, resolved: Resolved) -> Bool {
  is_held(state, account, name, resolved.in_use) and every held in resolved.set_aside {
    is_held(state, account, name, held)
      and if is_out_of_use(state, account, name, resolved.in_use) {
        is_out_of_use(state, account, name, held) and since(held) <= since(resolved.in_use)
      } else {
        is_out_of_use(state, account, name, held) or since(held) <= since(resolved.in_use)
      }
  }
}

spec fn is_out_of_use(state: State, account: Account, name: Name, held: Held) -> Bool {
  held.setting.value is none or any removal: Held { hides(state, account, name, removal, held) }
}

// Whether `removal` is one of the account's, and its account had `held` when it was made.
spec fn hides(state: State, account: Account, name: Name, removal: Held, held: Held) -> Bool {
  is_held(state, account, name, removal)
    and removal.setting.value is none
    and since(held) < removal.setting.stamp
    and account.were_joined(removal.identity, held.identity, removal.setting.stamp)
}

spec fn since(held: Held) -> Stamp { held.kept_by else held.setting.stamp }

spec fn is_held(state: State, account: Account, name: Name, held: Held) -> Bool {
  account.identities.has(held.identity)
    and identical(state.settings.row((held.identity, name)), some(held.setting))
    and counts(state, held.identity, held.setting)
    and is_last_to_keep(account, name, held)
}

// Whether `kept_by` is the last of the account's merges to keep the value, or none if none has.
spec fn is_last_to_keep(account: Account, name: Name, held: Held) -> Bool {
  links = account.links
  match held.kept_by {
    none => every i in 0..links.size { not keeps(links[i], name, held) }
    some(merge) => any at in 0..links.size {
      links[at].0 == merge
        and keeps(links[at], name, held)
        and every i in at + 1..links.size { not keeps(links[i], name, held) }
    }
  }
}

spec fn keeps(merge: (Stamp, Link), name: Name, held: Held) -> Bool {
  merge.0 > held.setting.stamp and merge.1.kept.get(name) == held.identity
}

spec fn has_all_of(state: State, identity: IdentityId, found: Map<Name, Resolved>) -> Bool {
  every name: Name {
    if state.settings.row((identity, name)) is some(setting) and counts(state, identity, setting) {
      lists(found, name, identity)
    }
  }
}

spec fn lists(found: Map<Name, Resolved>, name: Name, identity: IdentityId) -> Bool {
  found.get(name) is some(resolved)
    and (resolved.in_use.identity == identity
      or any held in resolved.set_aside { held.identity == identity })
}
