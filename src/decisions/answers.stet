// Accepting and declining decisions.
import error
import server/saved_state { Tx }
import ../accounts
import ../decisions { Open }
import ../events { Answer, Decided, MembershipQuestion }
import ../history
import ../memberships
import ../settings
import ../state { State }
import ../values { IdentityId, Name, Role, Stamp }

// Fails with 404 unless the decision is open, and is for the account that `identity` is in.
pub fn answer_as_customer(
  edit state: State,
  edit tx: Tx,
  identity: IdentityId,
  id: Stamp,
  answer: Answer,
) {
  claim if succeeds {
    (old state).decisions.row(id) is some(asked)
      and accounts.of_identity(old state, identity).identities.has(asked.identity)
      and state.decisions.row(id) is none
  }

  // Whatever an answer stores is marked as a copy, so that a reclaim withholds it.
  claim every key: (IdentityId, Name) {
    if state.settings.row(key) is some(stored) {
      identical((old state).settings.row(key), some(stored)) or stored.copied_from is not none
    }
  }

  decision = error.found(state.decisions.get(id))
  :setting(question) = decision.question else fail error.not_found()
  if not accounts.of_identity(state, identity).identities.has(decision.identity) {
    fail error.not_found()
  }

  if answer is :accept {
    settings.change(
      edit state,
      edit tx,
      identity,
      question.name,
      question.offered,
      question.offered_from,
    )
  }

  close(edit state, edit tx, Open { id, decision }, answer)
}

// Fails with 404 unless the decision is open, and is for staff.
pub fn answer_as_staff(edit state: State, edit tx: Tx, id: Stamp, answer: Answer) {
  // No answer takes a membership off an employer's identity, or changes one there.
  claim every key: (IdentityId, Name) {
    if (old state).memberships.row(key) is some(held) and not (old state).is_personal(key.0) {
      identical(state.memberships.row(key), some(held))
    }
  }

  // Accepting moves the one that was asked about, and declining is always possible. Either answer
  // closes a notice, and changes no grant.
  claim if (old state).decisions.row(id)?.question is some(:membership(asked)) {
    match answer {
      :accept => if succeeds { was_moved(asked, old state, state) }
      :decline => succeeds and state.has_same_holdings(old state)
    }
  } else if (old state).decisions.row(id)?.question is some(:moved_membership(_)) {
    succeeds and state.has_same_holdings(old state) and state.decisions.row(id) is none
  } else {
    fails and identical(state, old state)
  }

  decision = error.found(state.decisions.get(id))
  if decision.question is :setting(_) { fail error.not_found() }
  if answer is :accept and decision.question is :membership(question) {
    role = role_to_move(state, id, decision.merge, question) else fail error.conflict(
      "Things have changed, so this can only be declined.",
      code: "out_of_date",
    )
    memberships.revoke(edit state, edit tx, question.held_by, question.group)
    memberships.grant(edit state, edit tx, question.move_to, question.group, role)
  }

  close(edit state, edit tx, Open { id, decision }, answer)
}

// Whether the membership went from a personal identity to one that lacked it, with the role
// that the question shows, and no other changed.
spec fn was_moved(asked: MembershipQuestion, before: State, after: State) -> Bool {
  (source, target) = ((asked.held_by, asked.group), (asked.move_to, asked.group))
  before.is_personal(asked.held_by)
    and before.memberships.row(source) is some(held)
    and asked.shown_role() == held.role
    and before.memberships.row(target) is none
    and after.memberships.row(source) is none
    and after.memberships.row(target)?.role == held.role
    and every key: (IdentityId, Name) {
      key == source
        or key == target
        or identical(after.memberships.row(key), before.memberships.row(key))
    }
}

// Returns none if a move would take it from an employer's identity, bring back a revoked
// membership, overwrite a newer one, give another role than was asked about, or give it to an
// identity that has changed hands or been split off from those that made the merge.
fn role_to_move(state: State, asked: Stamp, merge: Stamp, question: MembershipQuestion) -> Role? {
  if state.identity(question.held_by).employer is not none { return none }
  if state.identity(question.move_to).was_reclaimed_after(asked) { return none }
  receiver = accounts.of_identity(state, question.move_to)
  if not receiver.identities.any(id => history.made_merge(state, id, merge)) { return none }

  if state.memberships.has((question.move_to, question.group)) { return none }
  role = try role_now(state, question)
  if question.shown_role() == role { role } else { none }
}

// The role of the grant that the question is about, unless that has gone.
pub fn role_now(state: State, question: MembershipQuestion) -> Role? {
  membership = try state.memberships.get((question.held_by, question.group))
  if membership.first_granted == question.first_granted { membership.role } else { none }
}

// Staff are only asked to move personal memberships, and a group that gets an owner has none left.
// Their notices stay.
pub fn decline_all_about(edit state: State, edit tx: Tx, group: Name) {
  claim identical(state, State { ..old state, decisions: state.decisions, history: state.history })

  claim state.keeps_history_of(old state)
  claim closes_just_those_about(group, old state, state)

  rows = state.decisions.all_with_key(it => it.group, group).to_list()
  for done, (id, decision) in rows {
    invariant state.keeps_history_of(old state)
    invariant every i in 0..done { state.decisions.row(rows[i].0) is none }
    invariant every key: Stamp {
      identical(state.decisions.row(key), (old state).decisions.row(key))
        or any i in 0..done { rows[i].0 == key }
    }

    close(edit state, edit tx, Open { id, decision }, :decline)
  }
}

pub spec fn closes_just_those_about(group: Name, before: State, after: State) -> Bool {
  every id: Stamp {
    if before.decisions.row(id)?.question is some(:membership(asked)) and asked.group == group {
      after.decisions.row(id) is none
    } else {
      identical(after.decisions.row(id), before.decisions.row(id))
    }
  }
}

fn close(edit state: State, edit tx: Tx, it: Open, answer: Answer) {
  state.decisions.remove(it.id)
  decided = Decided { decision: it.id, question: it.decision.question, answer }
  var affected: List<IdentityId> = [it.decision.identity]
  if answer is :accept and it.decision.question is :membership(moved) {
    affected.push(moved.move_to)
  }

  if it.decision.question is :moved_membership(told) { affected.push_unique(told.moved_from) }
  history.record_for_all(edit state, edit tx, affected, :decided(decided))
}
