// The rest of a reclaim that only had room to cut its identity off, done a step at a time.
//
// Its decisions are worked out late, from the account's settings and merges. So until they're open,
// those may only be changed by another reclaim, whose backlog says how they were.
import server/saved_state { Tx }
import ./accounts { Account }
import ./decisions { Open }
import ./decisions/heirs
import ./decisions/offers
import ./events { Event }
import ./history
import ./keepers
import ./proposals
import ./settings
import ./state { Backlog, Identity, Link, State }
import ./values { IdentityId, Stamp }

// The backlog for a reclaim of `id` that has undone those merges of the `whole` account, but hasn't
// yet marked it.
pub fn of_reclaim(
  state: State,
  tx: Tx,
  id: IdentityId,
  whole: Account,
  undone: [(Stamp, Link)],
) -> Backlog {
  account = identities_to_cover(state, id, whole)
  Backlog {
    identity: id,
    at: tx.now,
    by: history.actor(tx),
    reclaimed_before: state.identity(id).reclaimed,
    account,
    undone: undone.map(((merge, link)) => (merge, Link { ..link, kept: Frozen.of(Map()) })),
    keepers: keepers.pack(state, account, undone),
  }
}

// Those that an earlier backlog cut off from `id`'s account count too, since that one will need to
// know which of their values `id`'s merges kept.
fn identities_to_cover(state: State, id: IdentityId, whole: Account) -> List<IdentityId> {
  earlier = state.backlogs.all_with_key(it => it.account, id).limit(1).values()
  earlier.first()?.account else whole.identities
}

// The most rows that a step forgets or hands over. One that opens decisions has about as many.
const step_size = 1000

// Takes the next step of the oldest backlog. They go in order, since one can give decisions to an
// identity that a later one has to take them from.
pub fn step(edit state: State, edit tx: Tx) {
  claim state.has_same_holdings(old state) and state.keeps_history_of(old state)
  claim identical(state.identities, old state.identities)
    and identical(state.links, old state.links)
  claim identical(state.sessions, old state.sessions) and identical(state.owners, old state.owners)

  [(key, backlog)] = state.backlogs.all().limit(1).to_list() else return
  if state.pairs.count_under(backlog.identity) > 0 {
    proposals.forget(edit state, backlog.identity, step_size)
  } else if state.decisions.count_by(it => it.for_customer, backlog.identity) > 0 {
    hand_over_some(edit state, key, backlog)
  } else if backlog.asked < backlog.undone.size {
    ask_next(edit state, edit tx, key, backlog)
  } else {
    state.backlogs.remove(key)
  }
}

fn hand_over_some(edit state: State, key: Stamp, backlog: Backlog) {
  rows = state.decisions.all_with_key(it => it.for_customer, backlog.identity)
  for (id, decision) in rows.limit(step_size).to_list() {
    declined = heirs.hand_over(edit state, Open { id, decision }, backlog.undone) else continue

    // The entry's id sorts before the reclaim's stamp, which hides it from the next holder.
    event = Event { at: backlog.at, by: backlog.by, what: :decided(declined) }
    state.history.insert((backlog.identity, "{key}{id}"), event)
  }
}

// Opens the decisions that the reclaim would have opened for the next of the merges that it undid.
fn ask_next(edit state: State, edit tx: Tx, key: Stamp, backlog: Backlog) {
  var after = copy state
  later = backlog.account.flat_map(id => {
    state.backlogs.all_with_key(it => it.identity, id).after(key).to_list()
  })

  for (_, other) in reverse later.sorted_by(((id, _)) => id) { after = rewound(after, other) }

  before = rewound(copy after, backlog)
  whole = accounts.of_identity(before, backlog.identity)
  merged = settings.of_account(before, whole)

  (merge, link) = backlog.undone[backlog.asked]
  end = link.across_from(backlog.identity)
  for open in offers.ask_about_settings(edit after, edit tx, merge, whole, merged, end) {
    state.decisions.insert(open.id, open.decision)
  }

  state.backlogs.put(key, Backlog { ..backlog, asked: backlog.asked + 1 })
}

// Puts back what the reclaim changed of all that an account's settings are worked out from.
fn rewound(take state: State, backlog: Backlog) -> State {
  kept = keepers.unpack(state, backlog)
  for at, (merge, link) in backlog.undone {
    state.links.insert(merge, Link { ..link, kept: Frozen.of(kept[at]) })
  }

  unmarked = Identity { ..state.identity(backlog.identity), reclaimed: backlog.reclaimed_before }
  state.identities.put(backlog.identity, unmarked)
  state
}
