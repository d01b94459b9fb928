// The stored data. src/state/rules.stet has the rules that every change to it has to pass.
part state/rules, state/terms

import error
import server/saved_state { Tx }
import server/store
import ./accounts
import ./callers { customer_role, front_end_role, staff_role }
import ./events { Event, Question }
import ./values { AccountId, Address, IdentityId, Label, Name, Role, Stamp, Value }

// One way to sign in. It's known by its issuer and subject, and never by an address.
pub data Identity {
  issuer: Label,
  subject: Label,
  employer: Label?,  // Who may reclaim it. A personal identity has none.
  addresses: List<Address>,
  own_account: AccountId,    // The id of its account whenever it's alone.
  reclaimed: Stamp? = none,  // When its employer last took it back.
}

pub fn Identity.was_reclaimed_after(self, stamp: Stamp) -> Bool {
  @reclaimed is some(reclaimed) and reclaimed > stamp
}

// Its addresses, as they're compared for proposals.
pub fn Identity.address_keys(self) -> List<Text> {
  @addresses.map(address => address.lower_ascii())
}

pub data IdentityIndexes {
  login: store.Index<(Text, Text)>,
  own_account: store.Index<AccountId>,
  address: store.Index<Text>,
  employer: store.Index<Text>,
}

IdentityIndexes is store.Indexes<IdentityId, Identity> {
  fn add_keys(edit self, _id: IdentityId, identity: Identity) {
    @login.add_unique((identity.issuer, identity.subject))
    @own_account.add_unique(identity.own_account)
    for key in identity.address_keys() { @address.add(key) }
    if identity.employer is some(employer) { @employer.add(employer) }
  }
}

// One sign-in by a customer. The customer's requests are made in its id's name.
pub data Session {
  identity: IdentityId,
  token_hash: Text,
  started: Moment,
  has_proved_a_merge: Bool = false,
}

const session_length = 12h

pub fn Session.ends(self) -> Moment { @started + session_length }

pub data SessionIndexes {
  token_hash: store.Index<Text>,
  identity: store.Index<IdentityId>,
  ends: store.Index<Moment>,
}

SessionIndexes is store.Indexes<Text, Session> {
  fn add_keys(edit self, _id: Text, session: Session) {
    @token_hash.add_unique(session.token_hash)
    @identity.add(session.identity)
    @ends.add(session.ends())
  }
}

// A merge that hasn't been undone. It joins the two identities that the customer signed in with.
// `kept` says whose value each setting took. It's frozen since it can be megabytes, which a reclaim
// in a full store has no room to copy.
pub data Link {
  first: End,
  second: End,
  made_at: Moment,
  kept: Frozen<Map<Name, IdentityId>> = Frozen.of(Map()),
}

pub data End { identity: IdentityId, session: Text }

pub fn Link.ends(self) -> List<IdentityId> { [@first.identity, @second.identity] }

pub fn Link.across_from(self, end: IdentityId) -> IdentityId {
  if @first.identity == end { @second.identity } else { @first.identity }
}

pub data LinkIndexes { end: store.Index<IdentityId> }

LinkIndexes is store.Indexes<Stamp, Link> {
  fn add_keys(edit self, _id: Stamp, link: Link) {
    @end.add(link.first.identity)
    @end.add(link.second.identity)
  }
}

// A role in a group. It's stored under the identity that it came through.
pub data Membership {
  role: Role,
  granted_by: Text,
  granted_at: Moment,
  first_granted: Stamp,  // A change of role leaves this as it is.
}

pub data MembershipIndexes { group: store.Index<Text> }

MembershipIndexes is store.Indexes<(IdentityId, Name), Membership> {
  fn add_keys(edit self, key: (IdentityId, Name), _membership: Membership) { @group.add(key.1) }
}

// The employer that owns a group. Other groups have no row.
pub data Owner { employer: Label }

pub data OwnerIndexes { employer: store.Index<Text> }

OwnerIndexes is store.Indexes<Name, Owner> {
  fn add_keys(edit self, _group: Name, owner: Owner) { @employer.add(owner.employer) }
}

// A setting's value. It's stored under the identity that it came through. None is a removal,
// which hides the values of the account's other identities without erasing them.
pub data Setting {
  value: Value?,
  stamp: Stamp,
  changed_at: Moment,
  copied_from: IdentityId? = none,  // Whose value it was, if a decision copied it.
}

// An open question that undoing `merge` left, about the account that `identity` is in.
pub data Decision { identity: IdentityId, merge: Stamp, opened_at: Moment, question: Question }

pub spec fn Decision.is_for(self, customer: IdentityId) -> Bool {
  @identity == customer and @question is :setting(_)
}

pub data DecisionIndexes {
  for_customer: store.Index<IdentityId>,
  for_staff: store.Index<Stamp>,
  group: store.Index<Text>,
  lacks_role: store.Index<Stamp>,
}

DecisionIndexes is store.Indexes<Stamp, Decision> {
  fn add_keys(edit self, id: Stamp, decision: Decision) {
    match decision.question {
      :setting(_) => @for_customer.add(decision.identity)
      :membership(asked) => {
        @for_staff.add(id)
        @group.add(asked.group)
        if asked.role is none { @lacks_role.add(id) }
      }
      :moved_membership(_) => @for_staff.add(id)
    }
  }
}

pub data HistoryIndexes { moved_from: store.Index<IdentityId> }

HistoryIndexes is store.Indexes<(IdentityId, Stamp), Event> {
  fn add_keys(edit self, key: (IdentityId, Stamp), event: Event) {
    if event.what.as_move(key.0) is not none { @moved_from.add(key.0) }
  }
}

// Whether to propose the second of two identities to the first, whatever their addresses are.
pub type Standing = kept_apart | separated_by_reclaim

// What's left to do for a reclaim of `identity` that only had room to cut it off. Its key is a
// stamp from just before the reclaim's.
pub data Backlog {
  identity: IdentityId,
  at: Moment,
  by: Text,
  reclaimed_before: Stamp?,
  account: List<IdentityId>,    // The identities that it was with, before any backlog.
  undone: List<(Stamp, Link)>,  // Its merges, oldest first, and without their `kept`.
  keepers: List<u8>,            // That, as `keepers.pack` writes it.
  asked: Size = 0,              // How many of those have had their decisions opened.
}

pub data BacklogIndexes { identity: store.Index<IdentityId>, account: store.Index<IdentityId> }

BacklogIndexes is store.Indexes<Stamp, Backlog> {
  fn add_keys(edit self, _id: Stamp, backlog: Backlog) {
    @identity.add(backlog.identity)
    for identity in backlog.account { @account.add(identity) }
  }
}

pub data State {
  identities: store.Table<IdentityId, Identity, store.InMemory, IdentityIndexes> = store.Table(),
  sessions: store.Table<Text, Session, store.InMemory, SessionIndexes> = store.Table(),
  links: store.Table<Stamp, Link, store.InMemory, LinkIndexes> = store.Table(),
  memberships: store.Table<(IdentityId, Name), Membership, store.InMemory, MembershipIndexes> =
    store.Table(),
  owners: store.Table<Name, Owner, store.InMemory, OwnerIndexes> = store.Table(),
  settings: store.Table<(IdentityId, Name), Setting> = store.Table(),
  decisions: store.Table<Stamp, Decision, store.InMemory, DecisionIndexes> = store.Table(),
  pairs: store.Table<(IdentityId, IdentityId), Standing> = store.Table(),
  history: store.Table<(IdentityId, Stamp), Event, store.InMemory, HistoryIndexes> = store.Table(),
  backlogs: store.Table<Stamp, Backlog, store.InMemory, BacklogIndexes> = store.Table(),
}

pub State is store.Tables

pub const database = saved_state.Database<State>.new()

// Identities are never removed, so an id that's in another row always finds one.
pub fn State.identity(self, id: IdentityId) -> Identity {
  @identities.get(id) else panic("an identity is missing")
}

// Fails with 401 if the session ended while its request was on the way.
pub fn State.session(self, id: Str) -> Session {
  @sessions.get(id) else fail error.new(401, "Sign in again.", code: "session_ended")
}

// Whether a backlog has yet to work out decisions from the settings and merges of its account.
pub fn State.has_backlog(self, identity: IdentityId) -> Bool {
  @backlogs.count_by(it => it.account, identity) > 0
}

// Whether its reclaim left a backlog, so that it may still have its earlier holder's decisions and
// proposals.
pub fn State.has_unfinished_reclaim(self, identity: IdentityId) -> Bool {
  @backlogs.count_by(it => it.identity, identity) > 0
}
