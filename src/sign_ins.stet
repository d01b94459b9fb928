// What happens when the front end reports that someone has signed in.
import codec
import error
import json { Json }
import server/saved_state { Tx }
import ./callers { check_role, front_end_role }
import ./state { Identity, Session, State }
import ./values { AccountId, Address, IdentityId, Label }

pub type Addresses = List<Address> where it.size <= 10, "can have at most 10 addresses"

// `employer` decides who may reclaim the identity, so a personal identity has to send it as null.
pub data Report is Json { issuer: Label, subject: Label, employer: Label??, addresses: Addresses }

// Returns the identity in the report. A new one starts in an account of its own, whatever its
// addresses are.
pub fn recognize(edit state: State, edit tx: Tx, report: Report) -> IdentityId {
  employer = error.check_field("employer", report.employer, "is needed, and may be null")
  if state.identities.find(it => it.login, (report.issuer, report.subject)) is some((id, known)) {
    if known.employer != employer {
      fail error.conflict("An identity's employer can't change.", code: "employer_changed")
    }

    state.identities.put(id, Identity { ..known, addresses: report.addresses })
    return id
  }

  id = IdentityId(tx.new_id())
  state.identities.insert(id, Identity {
    issuer: report.issuer,
    subject: report.subject,
    employer,
    addresses: report.addresses,
    own_account: AccountId(tx.new_id()),
  })

  id
}

// This keeps a reclaim, which ends them all, small enough for one change.
pub const max_sessions = 100

// Returns the new session's id. If the identity has too many, its oldest ends.
pub fn start_session(edit state: State, edit tx: Tx, identity: IdentityId, hash: [u8]) -> Text {
  check_role(tx, front_end_role)
  id = tx.new_id()
  state.sessions.insert(id, Session { identity, token_hash: codec.hex(hash), started: tx.now })

  // Each sign-in clears away more old sessions than it adds, so they can't pile up.
  _ = state.sessions.remove_range_by(it => it.ends, :before(tx.now), limit: 10)
  sessions = state.sessions.all_with_key(it => it.identity, identity).keys()
  if sessions.size > max_sessions { state.sessions.remove(sessions[0]) }
  id
}

// Returns the id of the session whose token has this hash, unless it has ended.
pub fn find_session(state: State, hash: [u8], now: Moment) -> Text? {
  (id, session) = try state.sessions.find(it => it.token_hash, codec.hex(hash))
  if now < session.ends() { id } else { none }
}
