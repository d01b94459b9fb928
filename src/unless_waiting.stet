// The changes that have to wait for a reclaim's backlog, as routes make them. A backlog works out
// its decisions from an account's settings and merges, so those have to stay as they are until it's
// done. Meanwhile each of these fails with 507. `State.rules` refuses a change that goes round
// them.
import error
import server/saved_state { Tx }
import ./decisions/answers
import ./events { Answer, Side }
import ./merges { Merge }
import ./reclaims { Pace }
import ./room
import ./settings
import ./sign_ins
import ./splits { Outcome }
import ./state { State }
import ./values { IdentityId, Label, Name, Stamp, Value }

fn check_no_backlog(state: State, identity: IdentityId) {
  if state.has_backlog(identity) { fail room.no_room() }
}

// Changes it through the identity that the caller is signed in with.
pub fn change_setting(edit state: State, edit tx: Tx, name: Name, value: Value?) {
  identity = state.session(tx.user_id).identity
  check_no_backlog(state, identity)
  settings.change(edit state, edit tx, identity, name, value)
}

pub fn answer_as_customer(edit state: State, edit tx: Tx, id: Stamp, answer: Answer) {
  identity = state.session(tx.user_id).identity
  check_no_backlog(state, identity)
  answers.answer_as_customer(edit state, edit tx, identity, id, answer)
}

pub fn merge(
  edit state: State,
  edit tx: Tx,
  other_session: Str,
  choices: Map<Text, Side>,
) -> Merge {
  check_no_backlog(state, state.session(tx.user_id).identity)
  check_no_backlog(state, state.session(other_session).identity)
  merges.merge(edit state, edit tx, other_session, choices)
}

pub fn split(edit state: State, edit tx: Tx, id: Stamp) -> Outcome {
  check_no_backlog(state, error.found(state.links.get(id)).first.identity)
  splits.split(edit state, edit tx, id)
}

// One that leaves a backlog never waits, since that says how the merges were.
pub fn reclaim(
  edit state: State,
  edit tx: Tx,
  id: IdentityId,
  employer: Label,
  pace: Pace,
) -> Outcome {
  if pace is :at_once { check_no_backlog(state, id) }
  reclaims.reclaim(edit state, edit tx, id, employer, pace)
}

// Only the reclaimed identity waits for this, or its next holder would see the leaver's decisions.
pub fn start_session(edit state: State, edit tx: Tx, identity: IdentityId, hash: [u8]) -> Text {
  if state.has_unfinished_reclaim(identity) { fail room.no_room() }
  sign_ins.start_session(edit state, edit tx, identity, hash)
}
