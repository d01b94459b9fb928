// Offering customers the settings that their accounts lose in a split or a reclaim.
import server/saved_state { Tx }
import ../accounts { Account }
import ../decisions { Open }
import ../events { SettingQuestion, Why }
import ../settings { Resolved }
import ../state { State }
import ../values { IdentityId, Name, Stamp }

// Asks `end`, which made `merge`, about each setting that its side loses now that it's undone,
// unless that only puts back what it had. `merged` is the settings that the `whole` account had.
pub fn ask_about_settings(
  edit state: State,
  edit tx: Tx,
  merge: Stamp,
  whole: Account,
  merged: Map<Name, Resolved>,
  end: IdentityId,
) -> List<Open> {
  claim identical(state, State { ..old state, decisions: state.decisions })
  claim only_asks(end, merge, old state, state)
  claim offers_what_is_lost(
    state,
    end,
    merge,
    whole,
    merged,
    settings.of_account(old state, accounts.of_identity(old state, end)),
  )

  var opened = List<Open>()
  part = accounts.of_identity(state, end)
  own = settings.of_account(state, part)
  for name, was in merged {
    invariant every key, value in merged {
      _rest.has(key)
        or not is_lost(merge, value, own.get(key))
        or offers(state, end, key, whole, value, own.get(key)?.in_use.identity)
    }

    why = reason_to_ask(merge, was, own.get(name), part) else continue
    question = SettingQuestion {
      name,
      why,
      offered: was.value(),
      offered_from: was.source(whole, own.get(name)),
    }

    opened.push(decisions.open(edit state, edit tx, end, merge, :setting(question)))
  }

  opened
}

// Whether the decisions differ only by new ones for `end` about `merge`.
spec fn only_asks(end: IdentityId, merge: Stamp, before: State, after: State) -> Bool {
  every id: Stamp {
    identical(after.decisions.row(id), before.decisions.row(id))
      or (before.decisions.row(id) is none
        and after.decisions.row(id) is some(new)
        and new.identity == end
        and new.merge == merge)
  }
}

// Whether each new question about a setting is put to an identity that made the merge that it's
// about. The account's other identities may be a stranger's, and be split off with their decisions.
pub spec fn asks_only_who_merged(before: State, after: State) -> Bool {
  every id: Stamp {
    if before.decisions.row(id) is none
        and after.decisions.row(id) is some(new)
        and new.question is :setting(_) {
      before.links.row(new.merge) is some(link)
        and (link.first.identity == new.identity or link.second.identity == new.identity)
    }
  }
}

// Whether `end`, whose account now has `own`, is offered each value that was written since the
// merge and that it no longer has, and the removal of each setting that it has back. Each
// offer says whose value or removal it is.
pub spec fn offers_what_is_lost(
  state: State,
  end: IdentityId,
  merge: Stamp,
  whole: Account,
  merged: Map<Name, Resolved>,
  own: Map<Name, Resolved>,
) -> Bool {
  every name, was in merged {
    not is_lost(merge, was, own.get(name))
      or offers(state, end, name, whole, was, own.get(name)?.in_use.identity)
  }
}

spec fn is_lost(merge: Stamp, was: Resolved, own: Resolved?) -> Bool {
  (was.in_use.setting.stamp > merge or was.in_use.setting.value is none)
    and own?.in_use.setting.value != was.in_use.setting.value
}

spec fn offers(
  state: State,
  end: IdentityId,
  name: Name,
  whole: Account,
  was: Resolved,
  holder: IdentityId?,
) -> Bool {
  any id: Stamp {
    state.decisions.row(id) is some(decision)
      and decision.identity == end
      and decision.question is :setting(asked)
      and asked.name == name
      and asked.offered == was.in_use.setting.value
      and settings.is_source(was, whole, holder, asked.offered_from)
  }
}

fn reason_to_ask(merge: Stamp, was: Resolved, own: Resolved?, part: Account) -> Why? {
  if own?.value() == was.value() { return none }

  // A removal can only have reached across the merge if it was made since.
  if was.in_use.setting.stamp > merge or was.value() is none { return :changed_while_merged }

  // A later merge still stands, but the value that it kept has left, and those that remain differ.
  left = try own
  (latest_merge, _) = try part.links.last()
  is_unsettled = latest_merge > merge and latest_merge > left.in_use.in_use_since()
  if is_unsettled and left.set_aside.any(held => held.setting.value != left.value()) {
    return :clash_reopened
  }

  none
}
