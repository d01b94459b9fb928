// The stored data, and the rules that every change to it has to pass.
import error
import server/saved_state { Tx }
import server/store
import ./accounts
import ./events { Event, Question }
import ./values { AccountId, Address, IdentityId, Label, Name, Role, Stamp, Value }

// One way to sign in. It's known by its issuer and subject, and never by an address.
pub data Identity {
  issuer: Label,
  subject: Label,
  employer: Label?,  // Who may reclaim it. A personal identity has none.
  addresses: List<Address>,
  own_account: AccountId,    // The id of its account whenever it's alone.
  reclaimed: Stamp? = none,  // When its employer last took it back.
}

pub fn Identity.was_reclaimed_after(self, stamp: Stamp) -> Bool {
  @reclaimed is some(reclaimed) and reclaimed > stamp
}

// Its addresses, as they're compared for proposals.
pub fn Identity.address_keys(self) -> List<Text> {
  @addresses.map(address => address.lower_ascii())
}

pub data IdentityIndexes {
  login: store.Index<(Text, Text)>,
  own_account: store.Index<AccountId>,
  address: store.Index<Text>,
  employer: store.Index<Text>,
}

IdentityIndexes is store.Indexes<IdentityId, Identity> {
  fn add_keys(edit self, _id: IdentityId, identity: Identity) {
    @login.add_unique((identity.issuer, identity.subject))
    @own_account.add_unique(identity.own_account)
    for key in identity.address_keys() { @address.add(key) }
    if identity.employer is some(employer) { @employer.add(employer) }
  }
}

// One sign-in by a customer. The customer's requests are made in its id's name.
pub data Session {
  identity: IdentityId,
  token_hash: Text,
  started: Moment,
  has_proved_a_merge: Bool = false,
}

const session_length = 12h

pub fn Session.ends(self) -> Moment { @started + session_length }

pub data SessionIndexes {
  token_hash: store.Index<Text>,
  identity: store.Index<IdentityId>,
  ends: store.Index<Moment>,
}

SessionIndexes is store.Indexes<Text, Session> {
  fn add_keys(edit self, _id: Text, session: Session) {
    @token_hash.add_unique(session.token_hash)
    @identity.add(session.identity)
    @ends.add(session.ends())
  }
}

// A merge that hasn't been undone. It joins the two identities that the customer signed in with.
// `kept` says whose value each setting took. It's frozen since it can be megabytes, which a reclaim
// in a full store has no room to copy.
pub data Link {
  first: End,
  second: End,
  made_at: Moment,
  kept: Frozen<Map<Name, IdentityId>> = Frozen.of(Map()),
}

pub data End { identity: IdentityId, session: Text }

pub fn Link.ends(self) -> List<IdentityId> { [@first.identity, @second.identity] }

pub fn Link.across_from(self, end: IdentityId) -> IdentityId {
  if @first.identity == end { @second.identity } else { @first.identity }
}

pub data LinkIndexes { end: store.Index<IdentityId> }

LinkIndexes is store.Indexes<Stamp, Link> {
  fn add_keys(edit self, _id: Stamp, link: Link) {
    @end.add(link.first.identity)
    @end.add(link.second.identity)
  }
}

// A role in a group. It's stored under the identity that it came through.
pub data Membership {
  role: Role,
  granted_by: Text,
  granted_at: Moment,
  first_granted: Stamp,  // A change of role leaves this as it is.
}

pub data MembershipIndexes { group: store.Index<Text> }

MembershipIndexes is store.Indexes<(IdentityId, Name), Membership> {
  fn add_keys(edit self, key: (IdentityId, Name), _membership: Membership) { @group.add(key.1) }
}

// The employer that owns a group. Other groups have no row.
pub data Owner { employer: Label }

pub data OwnerIndexes { employer: store.Index<Text> }

OwnerIndexes is store.Indexes<Name, Owner> {
  fn add_keys(edit self, _group: Name, owner: Owner) { @employer.add(owner.employer) }
}

// A setting's value. It's stored under the identity that it came through. None is a removal,
// which hides the values of the account's other identities without erasing them.
pub data Setting {
  value: Value?,
  stamp: Stamp,
  changed_at: Moment,
  copied_from: IdentityId? = none,  // Whose value it was, if a decision copied it.
}

// An open question that undoing `merge` left, about the account that `identity` is in.
pub data Decision { identity: IdentityId, merge: Stamp, opened_at: Moment, question: Question }

pub spec fn Decision.is_for(self, customer: IdentityId) -> Bool {
  @identity == customer and @question is :setting(_)
}

pub data DecisionIndexes {
  for_customer: store.Index<IdentityId>,
  for_staff: store.Index<Stamp>,
  group: store.Index<Text>,
  lacks_role: store.Index<Stamp>,
}

DecisionIndexes is store.Indexes<Stamp, Decision> {
  fn add_keys(edit self, id: Stamp, decision: Decision) {
    match decision.question {
      :setting(_) => @for_customer.add(decision.identity)
      :membership(asked) => {
        @for_staff.add(id)
        @group.add(asked.group)
        if asked.role is none { @lacks_role.add(id) }
      }
      :moved_membership(_) => @for_staff.add(id)
    }
  }
}

pub data HistoryIndexes { moved_from: store.Index<IdentityId> }

HistoryIndexes is store.Indexes<(IdentityId, Stamp), Event> {
  fn add_keys(edit self, key: (IdentityId, Stamp), event: Event) {
    if event.what.as_move(key.0) is not none { @moved_from.add(key.0) }
  }
}

// Whether to propose the second of two identities to the first, whatever their addresses are.
pub type Standing = kept_apart | separated_by_reclaim

// What's left to do for a reclaim of `identity` that only had room to cut it off. Its key is a
// stamp from just before the reclaim's.
pub data Backlog {
  identity: IdentityId,
  at: Moment,
  by: Text,
  reclaimed_before: Stamp?,
  account: List<IdentityId>,    // The identities that it was with, before any backlog.
  undone: List<(Stamp, Link)>,  // Its merges, oldest first, and without their `kept`.
  keepers: List<u8>,            // That, as `keepers.pack` writes it.
  asked: Size = 0,              // How many of those have had their decisions opened.
}

pub data BacklogIndexes { identity: store.Index<IdentityId>, account: store.Index<IdentityId> }

BacklogIndexes is store.Indexes<Stamp, Backlog> {
  fn add_keys(edit self, _id: Stamp, backlog: Backlog) {
    @identity.add(backlog.identity)
    for identity in backlog.account { @account.add(identity) }
  }
}

// The kinds of caller, as `tx.role` has them. They aren't ranks.
pub const customer_role = 0
pub const front_end_role = 1
pub const staff_role = 2

// Fails with 403 unless the change is made by that kind of caller. Routes have already refused the
// others, but a proof about a change can't see its route's caller.
pub fn check_role(tx: Tx, role: Int) {
  if tx.role != role { fail error.forbidden() }
}

pub data State {
  identities: store.Table<IdentityId, Identity, store.InMemory, IdentityIndexes> = store.Table(),
  sessions: store.Table<Text, Session, store.InMemory, SessionIndexes> = store.Table(),
  links: store.Table<Stamp, Link, store.InMemory, LinkIndexes> = store.Table(),
  memberships: store.Table<(IdentityId, Name), Membership, store.InMemory, MembershipIndexes> =
    store.Table(),
  owners: store.Table<Name, Owner, store.InMemory, OwnerIndexes> = store.Table(),
  settings: store.Table<(IdentityId, Name), Setting> = store.Table(),
  decisions: store.Table<Stamp, Decision, store.InMemory, DecisionIndexes> = store.Table(),
  pairs: store.Table<(IdentityId, IdentityId), Standing> = store.Table(),
  history: store.Table<(IdentityId, Stamp), Event, store.InMemory, HistoryIndexes> = store.Table(),
  backlogs: store.Table<Stamp, Backlog, store.InMemory, BacklogIndexes> = store.Table(),
}

pub State is store.Tables

pub const database = saved_state.Database<State>.new()

// Identities are never removed, so an id that's in another row always finds one.
pub fn State.identity(self, id: IdentityId) -> Identity {
  @identities.get(id) else panic("an identity is missing")
}

// Fails with 401 if the session ended while its request was on the way.
pub fn State.session(self, id: Str) -> Session {
  @sessions.get(id) else fail error.new(401, "Sign in again.", code: "session_ended")
}

// Whether a backlog has yet to work out decisions from the settings and merges of its account.
pub fn State.has_backlog(self, identity: IdentityId) -> Bool {
  @backlogs.count_by(it => it.account, identity) > 0
}

// Whether its reclaim left a backlog, so that it may still have its earlier holder's decisions and
// proposals.
pub fn State.has_unfinished_reclaim(self, identity: IdentityId) -> Bool {
  @backlogs.count_by(it => it.identity, identity) > 0
}

// Whether every membership and setting is as it was, and under the same identity.
pub spec fn State.has_same_holdings(self, other: State) -> Bool {
  identical(@memberships, other.memberships) and identical(@settings, other.settings)
}

pub spec fn State.is_personal(self, identity: IdentityId) -> Bool {
  @identities.row(identity) is some(row) and row.employer is none
}

pub spec fn State.works_for(self, identity: IdentityId, employer: Label) -> Bool {
  @identities.row(identity)?.employer == employer
}

// Whether each of the group's grants is through one of that employer's identities.
pub spec fn State.is_only_for(self, group: Name, employer: Label) -> Bool {
  every id: IdentityId {
    @memberships.row((id, group)) is none or @works_for(id, employer)
  }
}

// Whether nobody is in an employer's group except through one of that employer's identities.
spec fn State.keeps_outsiders_out(self) -> Bool {
  every group: Name {
    if @owners.row(group) is some(owner) { @is_only_for(group, owner.employer) }
  }
}

// That's true of a new store, and of one from before groups had owners. `State.rules` keeps it so.
pub proof fn starts_without_outsiders(state: State) {
  require identical(state.owners, State {}.owners)
  claim state.keeps_outsiders_out()
}

pub spec fn State.is_unlinked(self, identity: IdentityId) -> Bool {
  every id: Stamp {
    if @links.row(id) is some(link) {
      link.first.identity != identity and link.second.identity != identity
    }
  }
}

// `State.rules` keeps this true, but a proof starts from any rows at all.
pub spec fn State.has_no_self_link(self) -> Bool {
  every id: Stamp {
    if @links.row(id) is some(link) { link.first.identity != link.second.identity }
  }
}

// Whether no open decision is for whoever is signed in as `identity`.
pub spec fn State.asks_nothing_of(self, identity: IdentityId) -> Bool {
  every id: Stamp {
    not (@decisions.row(id) is some(open) and open.is_for(identity))
  }
}

// Whether it has all of the history that `earlier` has, so that no identity has less.
pub spec fn State.keeps_history_of(self, earlier: State) -> Bool {
  (every key: (IdentityId, Stamp) {
    if earlier.history.row(key) is some(event) { identical(@history.row(key), some(event)) }
  }) and every id: IdentityId { @history_size(id) >= earlier.history_size(id) }
}

pub spec fn State.has_more_history(self, earlier: State, identity: IdentityId) -> Bool {
  @history_size(identity) > earlier.history_size(identity)
}

// Whether both ends of each link that's been added or removed since `earlier` have more history.
pub spec fn State.records_links_since(self, earlier: State) -> Bool {
  every id: Stamp {
    if not identical(@links.row(id), earlier.links.row(id))
        and (@links.row(id) else earlier.links.row(id)) is some(link) {
      @has_more_history(earlier, link.first.identity)
        and @has_more_history(earlier, link.second.identity)
    }
  }
}

pub proof fn links_stay_recorded(first: State, middle: State, last: State) {
  require middle.keeps_history_of(first) and middle.records_links_since(first)
  require last.keeps_history_of(middle) and identical(last.links, middle.links)
  claim last.keeps_history_of(first) and last.records_links_since(first)
}

spec fn State.history_size(self, identity: IdentityId) -> Int {
  @history.count_in(:under(identity))
}

pub State is saved_state.Stored {
  fn check_caller(self, user: saved_state.AppUser, _now: Moment) {
    if user.role == customer_role { _ = @session(user.id) }
  }

  fn rules(before: State, after: State, edit tx: Tx) {
    // A new table won't compile until it's listed here.
    State {
      identities,
      sessions,
      links,
      memberships,
      owners,
      settings,
      decisions: _,
      pairs: _,
      history,
      backlogs: _,
    } = after

    identities_last = identities.all_changes(before.identities, (_, old_row, new_row) => {
      was = old_row else return true
      new_row is some(now)
        and now.issuer == was.issuer
        and now.subject == was.subject
        and now.employer == was.employer
        and now.own_account == was.own_account
    })

    kept_identities =
      tx.keeps_rule("an identity keeps its login, its employer and its account id", identities_last)
    proved require kept_identities

    // `reclaimed` is all that hides the earlier holder's history and copies from the next.
    reclaims_are_whole = identities.all_changes(before.identities, (id, old_row, new_row) => {
      new_row?.reclaimed == old_row?.reclaimed
        or (tx.role == staff_role
          and new_row?.employer is not none
          and new_row?.reclaimed is not none
          and after.is_cut_off(id))
    })

    kept_reclaims = tx.keeps_rule(
      "a reclaim is by staff, cuts its identity off, and is never erased",
      reclaims_are_whole,
    )
    proved require kept_reclaims

    // A session is what proves control, so the next rule is only as good as this one.
    sessions_are_real = sessions.all_changes(before.sessions, (_, old_row, new_row) => {
      session = new_row else return true
      was = old_row else return tx.role == front_end_role and session.started == tx.now
      session == Session { ..was, has_proved_a_merge: true }
    })

    kept_sessions =
      tx.keeps_rule("only the front end starts a session, and none is renewed", sessions_are_real)
    proved require kept_sessions

    control_proved = links.all_changes(before.links, (_, old_row, new_row) => {
      link = new_row else return true
      old_row is none
        and link.first.session == tx.user_id
        and link.first.identity != link.second.identity
        and uses_up_proof(before, after, link.first, tx.now)
        and uses_up_proof(before, after, link.second, tx.now)
    })

    kept_control = tx.keeps_rule("a merge takes a new sign-in to each account", control_proved)
    proved require kept_control

    // A split changes what an account has, though it changes no membership or setting.
    split_from_inside = tx.role == staff_role or links.all_old_rows(before.links, link => {
      before.sessions.get(tx.user_id) is some(session)
        and accounts.of_identity(before, session.identity).identities.has(link.first.identity)
    })

    kept_merges = tx.keeps_rule("only staff or its own account undo a merge", split_from_inside)
    proved require kept_merges

    by_staff = memberships.all_changes(before.memberships, (_, _, _) => tx.role == staff_role)
    kept_memberships = tx.keeps_rule("only staff change memberships", by_staff)
    proved require kept_memberships

    // Such a membership can be revoked, but not in the same change as any is granted.
    takes_only_personal = memberships.all_changes(before.memberships, ((id, _), _, new_row) => {
      new_row is not none or before.identities.get(id)?.employer is none
    })

    grants_nothing = memberships.all_changes(before.memberships, (_, _, new_row) => new_row is none)
    kept_with_employer = tx.keeps_rule(
      "no membership is moved off an employer's identity",
      takes_only_personal or grants_nothing,
    )
    proved require kept_with_employer

    owned_by_staff = owners.all_changes(before.owners, (_, old_row, new_row) => {
      tx.role == staff_role and (old_row is none or new_row is none)
    })

    kept_owners =
      tx.keeps_rule("only staff add or remove an owner, and none is replaced", owned_by_staff)
    proved require kept_owners

    // It can be broken by a grant or by a new owner. An identity's employer never changes.
    grants_suit_owners = memberships.all_changes(before.memberships, ((id, group), _, new_row) => {
      owner = owners.get(group) else return true
      new_row is none or identities.get(id)?.employer == owner.employer
    })

    owners_suit_grants = owners.all_changes(before.owners, (group, _, new_row) => {
      owner = new_row else return true
      after.has_only_members_from(group, owner.employer)
    })

    kept_groups = tx.keeps_rule(
      "only its owner's identities are in a group",
      grants_suit_owners and owners_suit_grants,
    )
    proved require kept_groups
    if not tx.skips_proof {
      proved require if before.keeps_outsiders_out() { after.keeps_outsiders_out() }
    }

    by_holder = settings.all_changes(before.settings, ((identity, _), _, _) => {
      before.sessions.get(tx.user_id)?.identity == identity
    })

    kept_settings =
      tx.keeps_rule("a setting is changed only by whoever is signed in as its identity", by_holder)
    proved require kept_settings

    is_recorded = memberships.all_changes(
      before.memberships,
      ((id, _), _, _) => has_news(before, after, id),
    )
      and settings.all_changes(before.settings, ((id, _), _, _) => has_news(before, after, id))
      and links.all_changes(before.links, (_, old_row, new_row) => {
        link = (new_row else old_row) else return true
        has_news(before, after, link.first.identity)
          and has_news(before, after, link.second.identity)
      })

    kept_record = tx.keeps_rule("every change is in its identity's history", is_recorded)
    proved require kept_record

    backlogs_are_safe = before.backlogs.size() == 0 or keeps_backlogs_true(before, after)
    tx.guard_rule("an account waits for its backlog", backlogs_are_safe)

    history_is_fixed = history.all_old_rows(before.history, _ => false)
    kept_history = tx.keeps_rule("history is never rewritten", history_is_fixed)
    proved require kept_history
  }
}

// Whether an account that has a backlog keeps its settings, and its merges unless another backlog
// has those, and nobody is signed in as an identity whose reclaim is unfinished.
fn keeps_backlogs_true(before: State, after: State) -> Bool {
  after.settings.all_changes(before.settings, ((id, _), _, _) => not before.has_backlog(id))
    and after.links.all_changes(before.links, (_, old_row, new_row) => {
      ends = (new_row else old_row)?.ends() else return true
      not ends.any(id => before.has_backlog(id))
        or (new_row is none and ends.any(id => after.has_unfinished_reclaim(id)))
    })
    and after.sessions.all_new_values(
      before.sessions,
      session => session.identity,
      id => not after.has_unfinished_reclaim(id),
    )
}

// Whether the identity has no link and no session.
fn State.is_cut_off(self, identity: IdentityId) -> Bool {
  claim result
    == (@is_unlinked(identity) and every id: Text { @sessions.row(id)?.identity != identity })

  links = @links.all_with_key(it => it.end, identity).keys()
  sessions = @sessions.all_with_key(it => it.identity, identity).keys()
  prove if links.size > 0 {
    @links.row(links[0]) is some(link) and link.ends().has(identity)
  }

  prove if sessions.size > 0 { @sessions.row(sessions[0])?.identity == identity }
  links.is_empty() and sessions.is_empty()
}

fn State.has_only_members_from(self, group: Name, employer: Label) -> Bool {
  claim result == @is_only_for(group, employer)

  members = @memberships.all_with_key(it => it.group, group).keys()
  members.all(((id, _)) => @identities.get(id)?.employer == employer)
}

fn has_news(before: State, after: State, identity: IdentityId) -> Bool {
  after.history.count_under(identity) > before.history.count_under(identity)
}

// Whether the end's identity signed in within the last ten minutes, and this is the first merge
// that the sign-in has been used for.
fn uses_up_proof(before: State, after: State, end: End, now: Moment) -> Bool {
  session = before.sessions.get(end.session) else return false
  session.identity == end.identity
    and session.started <= now < session.started + 10m
    and not session.has_proved_a_merge
    and after.sessions.get(end.session)?.has_proved_a_merge == true
}
