// The stored data, and the rules that every change to it has to pass.
import error
import server/saved_state { Tx }
import server/store
import ./events { Event }
import ./values { AccountId, Address, IdentityId, Label, Name, Role, Stamp, Value }

// One way to sign in. It's known by its issuer and subject, and never by an address.
pub data Identity {
  issuer: Label,
  subject: Label,
  employer: Label?,  // Who may reclaim it. A personal identity has none.
  addresses: List<Address>,
  own_account: AccountId,  // The id of its account whenever it's alone.
}

pub data IdentityIndexes { login: store.Index<(Text, Text)>, own_account: store.Index<AccountId> }

IdentityIndexes is store.Indexes<IdentityId, Identity> {
  fn add_keys(edit self, _id: IdentityId, identity: Identity) {
    @login.add_unique((identity.issuer, identity.subject))
    @own_account.add_unique(identity.own_account)
  }
}

// One sign-in by a customer. The customer's requests are made in its id's name.
pub data Session { identity: IdentityId, token_hash: Text, started: Moment }

const session_length = 12h

pub fn Session.ends(self) -> Moment { @started + session_length }

pub data SessionIndexes {
  token_hash: store.Index<Text>,
  identity: store.Index<IdentityId>,
  ends: store.Index<Moment>,
}

SessionIndexes is store.Indexes<Text, Session> {
  fn add_keys(edit self, _id: Text, session: Session) {
    @token_hash.add_unique(session.token_hash)
    @identity.add(session.identity)
    @ends.add(session.ends())
  }
}

// A role in a group. It's stored under the identity that it came through.
pub data Membership { role: Role, granted_by: Text, granted_at: Moment }

// A setting's value. It's stored under the identity that it came through.
pub data Setting { value: Value, changed_at: Moment }

// The kinds of caller, as `tx.role` has them. They aren't ranks.
pub const customer_role = 0
pub const front_end_role = 1
pub const staff_role = 2

pub data State {
  identities: store.Table<IdentityId, Identity, store.InMemory, IdentityIndexes> = store.Table(),
  sessions: store.Table<Text, Session, store.InMemory, SessionIndexes> = store.Table(),
  memberships: store.Table<(IdentityId, Name), Membership> = store.Table(),
  settings: store.Table<(IdentityId, Name), Setting> = store.Table(),
  history: store.Table<(IdentityId, Stamp), Event> = store.Table(),
}

pub State is store.Tables

pub const database = saved_state.Database<State>.new()

// Identities are never removed, so an id that's in another row always finds one.
pub fn State.identity(self, id: IdentityId) -> Identity {
  @identities.get(id) else panic("an identity is missing")
}

// Fails with 401 if the session ended while its request was on the way.
pub fn State.session(self, id: Str) -> Session {
  @sessions.get(id) else fail error.new(401, "Sign in again.", code: "session_ended")
}

pub State is saved_state.Stored {
  fn check_caller(self, user: saved_state.AppUser, _now: Moment) {
    if user.role == customer_role { _ = @session(user.id) }
  }

  fn rules(before: State, after: State, edit tx: Tx) {
    // A new table won't compile until it's listed here.
    State { identities, sessions: _, memberships, settings, history } = after

    identities_last = identities.all_changes(before.identities, (_, old_row, new_row) => {
      was = old_row else return true
      new_row is some(now)
        and now.issuer == was.issuer
        and now.subject == was.subject
        and now.employer == was.employer
        and now.own_account == was.own_account
    })

    tx.guard_rule("an identity keeps its login, its employer and its account id", identities_last)

    by_staff = memberships.all_changes(before.memberships, (_, _, _) => tx.role == staff_role)
    tx.guard_rule("only staff change memberships", by_staff)

    by_holder = settings.all_changes(before.settings, ((identity, _), _, _) => {
      before.sessions.get(tx.user_id)?.identity == identity
    })

    tx.guard_rule("a setting is changed only by whoever is signed in as its identity", by_holder)

    is_recorded = memberships.all_changes(
      before.memberships,
      ((id, _), _, _) => has_news(before, after, id),
    ) and settings.all_changes(before.settings, ((id, _), _, _) => has_news(before, after, id))

    tx.guard_rule("every change is in its identity's history", is_recorded)
    tx.guard_rule("history is never rewritten", history.all_old_rows(before.history, _ => false))
  }
}

fn has_news(before: State, after: State, identity: IdentityId) -> Bool {
  after.history.count_under(identity) > before.history.count_under(identity)
}
