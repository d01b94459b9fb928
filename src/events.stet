// The entries of an identity's history. They're stored, and are also sent to callers as they are.
import json { Json }
import ./values { AccountId, IdentityId, Name, Role, Stamp, Value }

// `by` is "customer", or the name of one of the staff.
pub data Event { at: Moment, by: Text, what: What }

pub type What =
  | membership_changed(MembershipChange)
  | setting_changed(SettingChange)
  | merged(Merged)

pub What is Json { tag = :member("type") }

// `was` is none for a new membership, and `now` is none for one that was revoked.
pub data MembershipChange { group: Name, was: Role?, now: Role? }
pub MembershipChange is Json { writes_null = true }

// `was` and `now` are the whole account's values.
pub data SettingChange { name: Name, was: Value?, now: Value? }
pub SettingChange is Json { writes_null = true }

// `identities` are the two that were signed in, and `accounts` are the ids that theirs had.
pub data Merged { merge: Stamp, identities: List<IdentityId>, accounts: List<AccountId> }
