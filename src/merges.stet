// Merging two accounts, once the customer has proved that they control both.
import error
import server/saved_state { Tx }
import ./accounts { Account }
import ./clashes { Settlement }
import ./events { Merged, Side }
import ./history
import ./state { End, Link, Session, State }
import ./values { IdentityId, Stamp }

pub const max_identities = 10

// No quota refuses a split, though a full store can. So this is what keeps decisions from piling up
// until a reclaim has too many to hand over in one change.
const max_open_decisions = 1000

// Two accounts that may be merged. `mine` is that of the session that's asking.
pub data Pair { mine: Account, other: Account, my_end: End, other_end: End }

pub fn Pair.of(state: State, my_session: Str, other_session: Str, now: Moment) -> Pair {
  // Two new sign-ins to different accounts are enough, within the limits.
  claim if new_sign_in(state, my_session, now) is some(me)
      and new_sign_in(state, other_session, now) is some(them)
      and accounts.of_identity(state, me) returns own
      and accounts.of_identity(state, them) returns theirs
      and open_decisions(state, own) returns own_open
      and open_decisions(state, theirs) returns their_open {
    succeeds
      == (not own.identities.has(them)
        and own.identities.size + theirs.identities.size <= 10
        and own_open + their_open <= 1000)
  }

  claim if succeeds {
    result.my_end.session == my_session
      and result.other_end.session == other_session
      and new_sign_in(state, my_session, now) == result.my_end.identity
      and new_sign_in(state, other_session, now) == result.other_end.identity
  }

  my_end = proved_end(state, my_session, now)
  other_end = proved_end(state, other_session, now)
  mine = accounts.of_identity(state, my_end.identity)
  if mine.identities.has(other_end.identity) {
    fail error.conflict("Those are already one account.", code: "already_merged")
  }

  other = accounts.of_identity(state, other_end.identity)
  if mine.identities.size + other.identities.size > max_identities {
    fail error.conflict("The account would have too many identities.", code: "too_many_identities")
  }

  if open_decisions(state, mine) + open_decisions(state, other) > max_open_decisions {
    fail error.conflict("Answer some open decisions first.", code: "too_many_decisions")
  }

  Pair { mine, other, my_end, other_end }
}

fn open_decisions(state: State, account: Account) -> Int {
  account.identities.sum(id => state.decisions.count_by(it => it.for_customer, id))
}

// The session's identity, if it signed in under ten minutes ago and hasn't proved a merge.
spec fn new_sign_in(state: State, id: Str, now: Moment) -> IdentityId? {
  session = try state.sessions.row(id)
  is_new = 0s <= now - session.started < 10m and not session.has_proved_a_merge
  if is_new { session.identity } else { none }
}

pub fn no_proof() -> error.Error {
  error.forbidden("Sign in to both accounts again.", code: "proof_needed")
}

fn proved_end(state: State, id: Str, now: Moment) -> End {
  session = state.sessions.get(id) else fail no_proof()
  is_recent = session.started <= now and now - session.started < 10m
  if session.has_proved_a_merge or not is_recent { fail no_proof() }
  End { identity: session.identity, session: id }
}

pub data Merge { id: Stamp, settlement: Settlement }

// Merges the caller's account with that of `other_session`.
pub fn merge(
  edit state: State,
  edit tx: Tx,
  other_session: Str,
  choices: Map<Text, Side>,
) -> Merge {
  // A merge adds one link, and leaves alone all else that an account is worked out from.
  claim state.has_same_holdings(old state) and identical(state.identities, old state.identities)
  claim if succeeds {
    (old state).links.row(result.id) is none
      and state.links.row(result.id) is not none
      and state.links.differs_only_at(old state.links, result.id)
  }

  claim if succeeds { state.records_links_since(old state) }

  // Both identities' histories say how each clash was settled.
  claim if succeeds and state.links.row(result.id) is some(made) {
    records_clashes(old state, state, made.first.identity, result.settlement)
      and records_clashes(old state, state, made.second.identity, result.settlement)
  }

  // The clashes are settled between those two accounts, and the link remembers what was kept.
  claim if succeeds and state.links.row(result.id) is some(made) {
    mine = accounts.of_identity(old state, made.first.identity)
    other = accounts.of_identity(old state, made.second.identity)
    clashes.settle(old state, mine, other, choices) returns settled
      and identical(result.settlement, settled)
      and identical(made.kept.value, settled.kept)
  }

  // The link joins the two identities that signed in.
  claim if succeeds {
    state.links.row(result.id) is some(made)
      and new_sign_in(old state, (old tx).user_id, (old tx).now) == made.first.identity
      and new_sign_in(old state, other_session, (old tx).now) == made.second.identity
  }

  // A second link within an account would leave it whole when the first was undone.
  claim if succeeds and state.links.row(result.id) is some(made) {
    not accounts.of_identity(old state, made.first.identity).identities.has(made.second.identity)
  }

  claim identical(state.decisions, old state.decisions)

  // Only a choice can get two accounts that may be merged refused.
  claim if choices.is_empty()
      and Pair.of(old state, (old tx).user_id, other_session, (old tx).now) returns _ {
    succeeds
  }

  pair = Pair.of(state, tx.user_id, other_session, tx.now)
  settlement = clashes.settle(state, pair.mine, pair.other, choices)
  link = Link {
    first: pair.my_end,
    second: pair.other_end,
    made_at: tx.now,
    kept: Frozen.of(settlement.kept),
  }

  id = tx.new_id()
  state.links.insert(id, link)
  use_up(edit state, link.first)
  use_up(edit state, link.second)

  ends = link.ends()
  merged = Merged {
    merge: id,
    identities: ends,
    accounts: [pair.mine.id(state), pair.other.id(state)],
  }

  history.record_for_all(edit state, edit tx, ends, :merged(merged))
  record_clashes(edit state, edit tx, ends, settlement)
  Merge { id, settlement }
}

fn record_clashes(edit state: State, edit tx: Tx, ends: [IdentityId], settlement: Settlement) {
  claim identical(state, State { ..old state, history: state.history })
  claim state.keeps_history_of(old state)
  claim every end in ends { records_clashes(old state, state, end, settlement) }

  for done, clash in settlement.settings {
    invariant state.keeps_history_of(old state)
    invariant every end in ends {
      every i in 0..done {
        history.was_recorded(old state, state, end, :setting_clash(settlement.settings[i]))
      }
    }

    history.record_for_all(edit state, edit tx, ends, :setting_clash(clash))
  }

  spec halfway = state
  for done, clash in settlement.memberships {
    invariant state.keeps_history_of(halfway)
    invariant every end in ends {
      every i in 0..done {
        history.was_recorded(old state, state, end, :membership_clash(settlement.memberships[i]))
      }
    }

    history.record_for_all(edit state, edit tx, ends, :membership_clash(clash))
  }
}

spec fn records_clashes(
  before: State,
  after: State,
  end: IdentityId,
  settlement: Settlement,
) -> Bool {
  (every clash in settlement.settings {
    history.was_recorded(before, after, end, :setting_clash(clash))
  })
    and every clash in settlement.memberships {
      history.was_recorded(before, after, end, :membership_clash(clash))
    }
}

fn use_up(edit state: State, end: End) {
  state.sessions.put(end.session, Session {
    ..state.session(end.session),
    has_proved_a_merge: true,
  })
}
