// The entries of an identity's history. They're stored, and are also sent to callers as they are.
import json { Json }
import ./values { AccountId, IdentityId, Label, Name, Role, Stamp, Value }

// `by` is "customer", or the name of one of the staff.
pub data Event { at: Moment, by: Text, what: What }

pub type What =
  | membership_changed(MembershipChange)
  | setting_changed(SettingChange)
  | merged(Merged)
  | setting_clash(SettingClash)
  | membership_clash(MembershipClash)
  | split(Undone)
  | reclaimed(Reclaimed)
  | decided(Decided)

pub What is Json { tag = :member("type") }

// `was` is none for a new membership, and `now` is none for one that was revoked or moved. An entry
// leaves out `owner` unless it settled a group for that employer, and `moved_to` unless settling or
// a move by staff sent the grant to that identity.
pub data MembershipChange {
  group: Name,
  was: Role?,
  now: Role?,
  owner: Label?? = none,
  moved_to: IdentityId?? = none,
}

pub MembershipChange is Json { writes_null = true }

// The grant that an entry of `identity`'s says a move or settling took from it, if it does.
pub fn What.as_move(self, identity: IdentityId) -> MovedMembership? {
  :membership_changed(change) = self else return none
  MovedMembership {
    group: change.group,
    role: try change.was,
    moved_from: identity,
    moved_to: try try change.moved_to,
  }
}

// Whether it's the answer to a notice, which customers aren't sent.
pub fn What.is_for_staff(self) -> Bool {
  self is :decided(decided) and decided.question is :moved_membership(_)
}

// `was` and `now` are the whole account's values.
pub data SettingChange { name: Name, was: Value?, now: Value? }
pub SettingChange is Json { writes_null = true }

// `identities` are the two that were signed in, and `accounts` are the ids that theirs had.
pub data Merged { merge: Stamp, identities: List<IdentityId>, accounts: List<AccountId> }

// `mine` is the account that asked for a merge.
pub type Side = mine | other

pub data Candidate { identity: IdentityId, value: Value }

// `was_chosen` is false if the customer left it to the default.
pub data SettingClash {
  name: Name,
  mine: Candidate,
  other: Candidate,
  kept: Side,
  was_chosen: Bool,
}

pub SettingClash is Json

pub data MembershipClash { group: Name, mine: Role, other: Role, kept: Side }
pub MembershipClash is Json

pub data Undone { merge: Stamp, identities: List<IdentityId>, reason: SplitReason }
pub type SplitReason = mistake | reclaimed

pub data Reclaimed { employer: Text }

pub data Decided { decision: Stamp, question: Question, answer: Answer }
pub type Answer = accept | decline

pub type Question =
  | setting(SettingQuestion)
  | membership(MembershipQuestion)
  | moved_membership(MovedMembership)

pub Question is Json { tag = :member("type") }

// Should the account take the value that it had just before the split? None removes the setting.
pub data SettingQuestion { name: Name, why: Why, offered: Value?, offered_from: IdentityId }
pub SettingQuestion is Json { writes_null = true }

pub type Why = changed_while_merged | clash_reopened

// A membership was granted while two accounts were merged. Was it meant for the other one?
// `first_granted` tells it from one that has been revoked and granted again. Older data leaves
// out `role`, and src/upgrades.stet may make it null, so read it with `shown_role`.
pub data MembershipQuestion {
  group: Name,
  role: Role?? = none,
  first_granted: Stamp,
  held_by: IdentityId,
  move_to: IdentityId,
}

pub MembershipQuestion is Json { writes_null = true }

pub fn MembershipQuestion.new(
  group: Name,
  role: Role,
  first_granted: Stamp,
  held_by: IdentityId,
  move_to: IdentityId,
) -> MembershipQuestion {
  MembershipQuestion { group, role: some(some(role)), first_granted, held_by, move_to }
}

// The only role that accepting can give. A question that has none can only be declined.
pub fn MembershipQuestion.shown_role(self) -> Role? {
  claim every role: Role { (result == role) == (@role == some(some(role))) }

  try @role
}

// A move or settling took a grant from one side of a split to the other. It's only a notice for
// staff, so neither answer changes anything.
pub data MovedMembership { group: Name, role: Role, moved_from: IdentityId, moved_to: IdentityId }
