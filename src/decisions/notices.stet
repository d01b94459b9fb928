// Telling staff of the grants that crossed between the sides of a mistaken merge.
import server/saved_state { Tx }
import ../accounts { Account }
import ../decisions { Open }
import ../events { MovedMembership }
import ../history
import ../state { State }
import ../values { IdentityId, Stamp }

// Tells staff of each grant that has gone from `givers` to `receivers` since `merge`, unless
// `asked` has a question about the receiver's grant.
pub fn tell_of_moves(
  edit state: State,
  edit tx: Tx,
  merge: Stamp,
  givers: Account,
  receivers: Account,
  asked: [Open],
) -> List<Open> {
  claim identical(state, State { ..old state, decisions: state.decisions })
  claim decisions.only_asks_staff(receivers, old state, state)
  claim tells_of_each(old state, merge, givers, receivers, asked, result)
  claim every it in result { identical(state.decisions.row(it.id), some(it.decision)) }

  in_question = Set.of(asked.filter_map(it => {
    :membership(question) = it.decision.question else return none
    (question.held_by, question.group)
  }))

  var opened = List<Open>()
  moves = history.moves_between(state, givers, receivers, merge)
  for done, moved in moves {
    invariant every i in 0..done { is_asked(asked, moves[i]) or is_told(opened, moves[i]) }

    if in_question.has((moved.moved_to, moved.group)) { continue }
    notice = decisions.open(edit state, edit tx, moved.moved_to, merge, :moved_membership(moved))
    opened.push(notice)
  }

  opened
}

// Whether each grant that the history says has crossed since `merge` is asked about or told of.
pub spec fn tells_of_each(
  state: State,
  merge: Stamp,
  givers: Account,
  receivers: Account,
  asked: [Open],
  told: [Open],
) -> Bool {
  every key: (IdentityId, Stamp) {
    if history.crossing(state, key, givers, receivers, merge) is some(moved) {
      is_asked(asked, moved) or is_told(told, moved)
    }
  }
}

spec fn is_asked(opened: [Open], moved: MovedMembership) -> Bool {
  any it in opened {
    it.decision.question is :membership(asked)
      and asked.held_by == moved.moved_to
      and asked.group == moved.group
  }
}

spec fn is_told(opened: [Open], moved: MovedMembership) -> Bool {
  any it in opened {
    it.decision.question is :moved_membership(told) and told == moved
  }
}
