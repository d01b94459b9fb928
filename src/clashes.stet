// How a merge settles what both accounts have.
import error
import ./accounts { Account }
import ./events { Candidate, MembershipClash, SettingClash, Side }
import ./memberships { Access }
import ./settings { Resolved }
import ./state { State }
import ./values { IdentityId, Name }

// `kept` says whose value each of the merged account's settings takes, whether it clashed or not.
pub data Settlement {
  kept: Map<Name, IdentityId> = Map(),
  settings: List<SettingClash> = [],
  memberships: List<MembershipClash> = [],
}

// A clash that isn't in `choices` goes to `mine`, the account that the customer is using. Fails if
// a choice is about something that doesn't clash, since the customer then saw different accounts.
pub fn settle(state: State, mine: Account, other: Account, choices: Map<Text, Side>) -> Settlement {
  claim if choices.is_empty() { succeeds }
  claim if succeeds {
    settles(settings.of_account(state, mine), settings.of_account(state, other), choices, result)
  }

  claim if succeeds {
    lists_role_clashes(
      memberships.of_account(state, mine),
      memberships.of_account(state, other),
      result.memberships,
    )
  }

  var settlement = Settlement { memberships: membership_clashes(state, mine, other) }
  my_settings = settings.of_account(state, mine)
  for name, own in my_settings {
    invariant every key: Name {
      settlement.kept.get(key)
        == if _rest.has(key) { none } else { my_settings.get(key)?.in_use.identity }
    }

    settlement.kept[name] = own.in_use.identity
  }

  their_settings = settings.of_account(state, other)
  for name, theirs in their_settings {
    invariant if choices.is_empty() {
      every clash in settlement.settings { not clash.was_chosen }
    }

    invariant every clash in settlement.settings {
      is_real(my_settings, their_settings, choices, clash)
    }

    invariant every key: Name {
      other_side = if _rest.has(key) { none } else { their_settings.get(key) }
      is_settled(key, my_settings.get(key), other_side, choices, settlement)
    }

    own = my_settings.get(name)
    if own?.value() is none {
      settlement.kept[name] = theirs.in_use.identity
    } else if own is some(held) and clash_of(name, held, theirs, choices.get(name)) is some(clash) {
      if clash.kept is :other { settlement.kept[name] = theirs.in_use.identity }
      settlement.settings.push(clash)
    }
  }

  if settlement.settings.count(clash => clash.was_chosen) != choices.size {
    fail error.conflict("A choice is about a setting that doesn't clash.", code: "no_such_clash")
  }

  settlement
}

fn clash_of(name: Name, own: Resolved, theirs: Resolved, choice: Side?) -> SettingClash? {
  mine = Candidate { identity: own.in_use.identity, value: try own.value() }
  other = Candidate { identity: theirs.in_use.identity, value: try theirs.value() }
  if mine.value == other.value { return none }
  SettingClash { name, mine, other, kept: choice else :mine, was_chosen: choice is not none }
}

// Both memberships stay, so the higher role is the one that counts.
fn membership_clashes(state: State, mine: Account, other: Account) -> List<MembershipClash> {
  claim lists_role_clashes(
    memberships.of_account(state, mine),
    memberships.of_account(state, other),
    result,
  )

  my_groups = memberships.of_account(state, mine)
  memberships.of_account(state, other).filter_map((group, theirs) => {
    own = try my_groups.get(group)
    if own.role == theirs.role { return none }
    kept: Side = if own.role.rank > theirs.role.rank { :mine } else { :other }
    MembershipClash { group, mine: own.role, other: theirs.role, kept }
  })
}

// Whether the clashes are exactly the settings whose values differ, and the right values are kept.
spec fn settles(
  mine: Map<Name, Resolved>,
  other: Map<Name, Resolved>,
  choices: Map<Text, Side>,
  settlement: Settlement,
) -> Bool {
  (every clash in settlement.settings { is_real(mine, other, choices, clash) })
    and every name: Name {
      is_settled(name, mine.get(name), other.get(name), choices, settlement)
    }
}

spec fn is_real(
  mine: Map<Name, Resolved>,
  other: Map<Name, Resolved>,
  choices: Map<Text, Side>,
  clash: SettingClash,
) -> Bool {
  is_in_use(mine.get(clash.name), clash.mine)
    and is_in_use(other.get(clash.name), clash.other)
    and clash.mine.value != clash.other.value
    and clash.was_chosen == choices.has(clash.name)
    and (clash.kept is :other) == (choices.get(clash.name) == :other)
}

spec fn is_in_use(side: Resolved?, candidate: Candidate) -> Bool {
  side?.in_use.identity == candidate.identity and side?.in_use.setting.value == candidate.value
}

// The other account's value is kept only if it's chosen, or if the caller has none.
spec fn is_settled(
  name: Name,
  mine: Resolved?,
  other: Resolved?,
  choices: Map<Text, Side>,
  settlement: Settlement,
) -> Bool {
  (my_value, their_value) = (mine?.in_use.setting.value, other?.in_use.setting.value)
  differ = my_value is not none and their_value is not none and my_value != their_value
  takes_theirs =
    (my_value is none and other is not none) or (differ and choices.get(name) == :other)
  keeper = if takes_theirs { other?.in_use.identity } else { mine?.in_use.identity }
  settlement.kept.get(name) == keeper
    and (not differ or any clash in settlement.settings { clash.name == name })
}

// Whether `found` is exactly the groups where the two have different roles, and says whose is
// higher.
spec fn lists_role_clashes(
  mine: Map<Name, Access>,
  other: Map<Name, Access>,
  found: [MembershipClash],
) -> Bool {
  (every clash in found {
    mine.get(clash.group)?.role == clash.mine
      and other.get(clash.group)?.role == clash.other
      and clash.mine != clash.other
      and (clash.kept is :mine) == (Int(clash.mine) > Int(clash.other))
  })
    and every group, theirs in other {
      if mine.get(group) is some(own) and own.role != theirs.role {
        any clash in found { clash.group == group }
      }
    }
}
