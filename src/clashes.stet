// How a merge settles what both accounts have.
import error
import ./accounts { Account }
import ./events { Candidate, MembershipClash, SettingClash, Side }
import ./memberships
import ./settings { Resolved }
import ./state { State }
import ./values { IdentityId, Name }

// `kept` says whose value each of the merged account's settings takes, whether it clashed or not.
pub data Settlement {
  kept: Map<Name, IdentityId> = Map(),
  settings: List<SettingClash> = [],
  memberships: List<MembershipClash> = [],
}

// A clash that isn't in `choices` goes to `mine`, the account that the customer is using. Fails if
// a choice is about something that doesn't clash, since the customer then saw different accounts.
pub fn settle(state: State, mine: Account, other: Account, choices: Map<Text, Side>) -> Settlement {
  claim if choices.is_empty() { succeeds }

  var settlement = Settlement { memberships: membership_clashes(state, mine, other) }
  my_settings = settings.of_account(state, mine)
  for name, own in my_settings { settlement.kept[name] = own.in_use.identity }

  for name, theirs in settings.of_account(state, other) {
    invariant if choices.is_empty() {
      every clash in settlement.settings { not clash.was_chosen }
    }

    own = my_settings.get(name)
    if own?.value() is none {
      settlement.kept[name] = theirs.in_use.identity
    } else if own is some(held) and clash_of(name, held, theirs, choices.get(name)) is some(clash) {
      if clash.kept is :other { settlement.kept[name] = theirs.in_use.identity }
      settlement.settings.push(clash)
    }
  }

  if settlement.settings.count(clash => clash.was_chosen) != choices.size {
    fail error.conflict("A choice is about a setting that doesn't clash.", code: "no_such_clash")
  }

  settlement
}

fn clash_of(name: Name, own: Resolved, theirs: Resolved, choice: Side?) -> SettingClash? {
  mine = Candidate { identity: own.in_use.identity, value: try own.value() }
  other = Candidate { identity: theirs.in_use.identity, value: try theirs.value() }
  if mine.value == other.value { return none }
  SettingClash { name, mine, other, kept: choice else :mine, was_chosen: choice is not none }
}

// Both memberships stay, so the higher role is the one that counts.
fn membership_clashes(state: State, mine: Account, other: Account) -> List<MembershipClash> {
  my_groups = memberships.of_account(state, mine)
  memberships.of_account(state, other).filter_map((group, theirs) => {
    own = try my_groups.get(group)
    if own.role == theirs.role { return none }
    kept: Side = if own.role.rank > theirs.role.rank { :mine } else { :other }
    MembershipClash { group, mine: own.role, other: theirs.role, kept }
  })
}
