// What becomes of a reclaimed identity's open decisions. They show the values of the customer's
// other identities, so they can't stay with it.
import server/saved_state { Tx }
import ../decisions { Open }
import ../events { Decided }
import ../history
import ../state { Decision, Link, State }
import ../values { IdentityId, Stamp }

// Passes one to the identity that it was first merged with. `undone` is the merges that the reclaim
// undid, oldest first. If there were none, the decision is declined, and this returns that answer
// for the caller to record. Its value is still where it came from.
pub fn hand_over(edit state: State, it: Open, undone: [(Stamp, Link)]) -> Decided? {
  if undone.first() is some((_, link)) {
    heir = link.across_from(it.decision.identity)
    state.decisions.put(it.id, Decision { ..it.decision, identity: heir })
    return none
  }

  state.decisions.remove(it.id)
  Decided { decision: it.id, question: it.decision.question, answer: :decline }
}

pub fn hand_over_all(
  edit state: State,
  edit tx: Tx,
  reclaimed: IdentityId,
  undone: [(Stamp, Link)],
) {
  claim identical(state, State { ..old state, decisions: state.decisions, history: state.history })
  claim state.keeps_history_of(old state)

  claim keeps_others(old state, state, reclaimed)
  claim every id: Stamp {
    if (old state).decisions.row(id) is none { state.decisions.row(id) is none }
  }

  claim if heir_of(reclaimed, undone) != reclaimed { state.asks_nothing_of(reclaimed) }
  claim every id: Stamp {
    if (old state).decisions.row(id) is some(was) and was.is_for(reclaimed) {
      is_handed_over(state, id, was, heir_of(reclaimed, undone))
    }
  }

  rows = state.decisions.all_with_key(it => it.for_customer, reclaimed).to_list()
  for done, (id, decision) in rows {
    invariant every i in 0..done {
      is_handed_over(state, rows[i].0, rows[i].1, heir_of(reclaimed, undone))
    }

    invariant every key: Stamp {
      identical(state.decisions.row(key), (old state).decisions.row(key))
        or any i in 0..done { rows[i].0 == key }
    }

    declined = hand_over(edit state, Open { id, decision }, undone) else continue
    history.record(edit state, edit tx, reclaimed, :decided(declined))
  }
}

spec fn heir_of(reclaimed: IdentityId, undone: [(Stamp, Link)]) -> IdentityId? {
  if undone.size == 0 { none } else { undone[0].1.across_from(reclaimed) }
}

spec fn is_handed_over(state: State, id: Stamp, was: Decision, heir: IdentityId?) -> Bool {
  match heir {
    some(identity) => identical(state.decisions.row(id), some(Decision { ..was, identity }))
    none => state.decisions.row(id) is none
  }
}

// Whether each decision that was open still is, unless it was for the holder of `identity`.
pub spec fn keeps_others(before: State, after: State, identity: IdentityId) -> Bool {
  every id: Stamp {
    if before.decisions.row(id) is some(was) and not was.is_for(identity) {
      identical(after.decisions.row(id), some(was))
    }
  }
}
