// What has happened to each identity. An account's history is that of its identities together.
import server/saved_state { Tx }
import server/store { Page }
import ./accounts { Account }
import ./callers { customer_role }
import ./events { Event, MovedMembership, What }
import ./pages
import ./state { State }
import ./values { IdentityId, PageSize, Stamp }

pub fn actor(tx: Tx) -> Text {
  if tx.role == customer_role { "customer" } else { tx.user_id }
}

pub fn record(edit state: State, edit tx: Tx, identity: IdentityId, what: What) {
  claim identical(state, State { ..old state, history: state.history })
  claim state.keeps_history_of(old state) and state.has_more_history(old state, identity)
  claim was_recorded(old state, state, identity, what)

  record_for_all(edit state, edit tx, [identity], what)
}

// Each of them gets a copy under the same id, so that it shows once while they're in one account,
// and on each side after a split.
pub fn record_for_all(edit state: State, edit tx: Tx, identities: [IdentityId], what: What) {
  claim identical(state, State { ..old state, history: state.history })
  claim state.keeps_history_of(old state)
  claim every identity in identities { state.has_more_history(old state, identity) }
  claim every identity in identities { was_recorded(old state, state, identity, what) }

  id = tx.new_id()
  for done, identity in identities {
    invariant state.keeps_history_of(old state)
    invariant every i in 0..done { state.has_more_history(old state, identities[i]) }

    state.history.insert((identity, id), Event { at: tx.now, by: actor(tx), what })
  }
}

// Whether the identity's history has a new entry that says `what`.
pub spec fn was_recorded(before: State, after: State, identity: IdentityId, what: What) -> Bool {
  any id: Stamp {
    before.history.row((identity, id)) is none and after.history.row((identity, id))?.what == what
  }
}

// Whether the identity was one of the two that made a merge, which may have been undone since. A
// merge is recorded straight after it gets its id, so only the next entry can say so.
pub fn made_merge(state: State, identity: IdentityId, merge: Stamp) -> Bool {
  next_after(state, identity, merge) is some(event)
    and event.what is :merged(made)
    and made.merge == merge
}

// A reclaim is recorded straight after it gets its stamp, so the next entry has its time.
pub fn last_reclaimed_at(state: State, identity: IdentityId) -> Moment? {
  stamp = try state.identity(identity).reclaimed
  if next_after(state, identity, stamp) is some(event) and event.what is :reclaimed(_) {
    return event.at
  }

  panic("a reclaim is missing from the history")
}

fn next_after(state: State, identity: IdentityId, stamp: Stamp) -> Event? {
  state.history.all().under(identity).after((identity, stamp)).limit(1).values().first()
}

// The grants that a move or settling has taken from one account to the other since `stamp`.
pub fn moves_between(
  state: State,
  givers: Account,
  receivers: Account,
  stamp: Stamp,
) -> List<MovedMembership> {
  claim every key: (IdentityId, Stamp) {
    if crossing(state, key, givers, receivers, stamp) is some(moved) { result.has(moved) }
  }

  claim every moved in result { receivers.identities.has(moved.moved_to) }

  var found = List<MovedMembership>()
  for done, identity in givers.identities {
    invariant every moved in found { receivers.identities.has(moved.moved_to) }

    // Every grant that crossed from one of the identities so far has been found.
    invariant every key: (IdentityId, Stamp) {
      if crossing(state, key, givers, receivers, stamp) is some(moved)
          and (any i in 0..done { givers.identities[i] == key.0 }) {
        found.has(moved)
      }
    }

    rows = state.history.all_with_key(it => it.moved_from, identity).to_list()
    prove every key: (IdentityId, Stamp) {
      if key.0 == identity and crossing(state, key, givers, receivers, stamp) is not none {
        any j in 0..rows.size { rows[j].0 == key }
      }
    }

    spec earlier = found
    for at, ((_, id), event) in rows {
      invariant every moved in earlier { found.has(moved) }
      invariant every j in 0..at {
        if crossing(state, rows[j].0, givers, receivers, stamp) is some(moved) { found.has(moved) }
      }

      if id <= stamp { continue }
      if event.what.as_move(identity) is some(moved) and receivers.identities.has(moved.moved_to) {
        found.push(moved)
      }
    }
  }

  found
}

// The grant that the entry at `key` says went from one account to the other since `stamp`.
pub spec fn crossing(
  state: State,
  key: (IdentityId, Stamp),
  givers: Account,
  receivers: Account,
  stamp: Stamp,
) -> MovedMembership? {
  moved = try (try state.history.row(key)).what.as_move(key.0)
  crossed = givers.identities.has(key.0) and receivers.identities.has(moved.moved_to)
  if crossed and key.1 > stamp { moved } else { none }
}

pub data Entry { id: Stamp, identity: IdentityId, event: Event }

// What happened to an identity before it was reclaimed is about its earlier holder, so only staff
// see that. Nor do customers see the answers to staff's notices.
pub type Reader = customer | staff

// Returns the newest entries that are older than `cursor`.
pub fn page(
  state: State,
  account: Account,
  reader: Reader,
  cursor: Stamp?,
  limit: PageSize,
) -> Page<Entry> {
  claim every entry in result.items { may_read(state, account, reader, entry) }

  var entries = List<Entry>()
  for identity in account.identities {
    invariant every entry in entries { may_read(state, account, reader, entry) }

    hidden_until = if reader is :customer { state.identity(identity).reclaimed } else { none }
    rows = state.history.all()
      .under(identity)
      .after(hidden_until.map(id => (identity, id)))
      .before(cursor.map(id => (identity, id)))

    var taken = 0
    for row in rows.reversed() {
      event = row.value()
      if reader is :customer and event.what.is_for_staff() { continue }
      entries.push(Entry { id: row.key().1, identity, event })
      taken += 1
      if taken > limit { break }
    }
  }

  entries.sort_with((a, b) => a.id > b.id)
  entries.dedup_by(entry => entry.id)
  pages.first_of(entries, limit, entry => entry.id)
}

// Whether the entry is stored under one of the account's identities, and is one that `reader` sees.
spec fn may_read(state: State, account: Account, reader: Reader, entry: Entry) -> Bool {
  account.identities.has(entry.identity)
    and identical(state.history.row((entry.identity, entry.id)), some(entry.event))
    and (reader is :staff or not entry.event.what.is_for_staff())
    and (reader is :staff
      or not (state.identities.row(entry.identity)?.reclaimed is some(at) and entry.id <= at))
}
