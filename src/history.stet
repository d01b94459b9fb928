// What has happened to each identity. An account's history is that of its identities together.
import server/saved_state { Tx }
import server/store { Page }
import ./accounts { Account }
import ./events { Event, What }
import ./pages
import ./state { customer_role, State }
import ./values { IdentityId, PageSize, Stamp }

pub fn actor(tx: Tx) -> Text {
  if tx.role == customer_role { "customer" } else { tx.user_id }
}

pub fn record(edit state: State, edit tx: Tx, identity: IdentityId, what: What) {
  claim identical(state, State { ..old state, history: state.history })
  claim state.keeps_history_of(old state) and state.has_more_history(old state, identity)
  claim was_recorded(old state, state, identity, what)

  record_for_all(edit state, edit tx, [identity], what)
}

// Each of them gets a copy under the same id, so that it shows once while they're in one account,
// and on each side after a split.
pub fn record_for_all(edit state: State, edit tx: Tx, identities: [IdentityId], what: What) {
  claim identical(state, State { ..old state, history: state.history })
  claim state.keeps_history_of(old state)
  claim every identity in identities { state.has_more_history(old state, identity) }
  claim every identity in identities { was_recorded(old state, state, identity, what) }

  id = tx.new_id()
  for done, identity in identities {
    invariant state.keeps_history_of(old state)
    invariant every i in 0..done { state.has_more_history(old state, identities[i]) }

    state.history.insert((identity, id), Event { at: tx.now, by: actor(tx), what })
  }
}

// Whether the identity's history has a new entry that says `what`.
pub spec fn was_recorded(before: State, after: State, identity: IdentityId, what: What) -> Bool {
  any id: Stamp {
    before.history.row((identity, id)) is none and after.history.row((identity, id))?.what == what
  }
}

// Whether the identity was one of the two that made a merge, which may have been undone since. A
// merge is recorded straight after it gets its id, so only the next entry can say so.
pub fn made_merge(state: State, identity: IdentityId, merge: Stamp) -> Bool {
  next_after(state, identity, merge) is some(event)
    and event.what is :merged(made)
    and made.merge == merge
}

// A reclaim is recorded straight after it gets its stamp, so the next entry has its time.
pub fn last_reclaimed_at(state: State, identity: IdentityId) -> Moment? {
  stamp = try state.identity(identity).reclaimed
  if next_after(state, identity, stamp) is some(event) and event.what is :reclaimed(_) {
    return event.at
  }

  panic("a reclaim is missing from the history")
}

fn next_after(state: State, identity: IdentityId, stamp: Stamp) -> Event? {
  state.history.all().under(identity).after((identity, stamp)).limit(1).values().first()
}

pub data Entry { id: Stamp, identity: IdentityId, event: Event }

// What happened to an identity before it was reclaimed is about its earlier holder, so only staff
// see that.
pub type Reader = customer | staff

// Returns the newest entries that are older than `cursor`.
pub fn page(
  state: State,
  account: Account,
  reader: Reader,
  cursor: Stamp?,
  limit: PageSize,
) -> Page<Entry> {
  claim every entry in result.items { may_read(state, account, reader, entry) }

  var entries = List<Entry>()
  for identity in account.identities {
    invariant every entry in entries { may_read(state, account, reader, entry) }

    hidden_until = if reader is :customer { state.identity(identity).reclaimed } else { none }
    rows = state.history.all()
      .under(identity)
      .after(hidden_until.map(id => (identity, id)))
      .before(cursor.map(id => (identity, id)))

    for ((_, id), event) in rows.reversed().limit(limit + 1).to_list() {
      invariant every entry in entries { may_read(state, account, reader, entry) }

      entries.push(Entry { id, identity, event })
    }
  }

  entries.sort_with((a, b) => a.id > b.id)
  entries.dedup_by(entry => entry.id)
  pages.first_of(entries, limit, entry => entry.id)
}

// Whether the entry is stored under one of the account's identities, and isn't an earlier holder's.
spec fn may_read(state: State, account: Account, reader: Reader, entry: Entry) -> Bool {
  account.identities.has(entry.identity)
    and identical(state.history.row((entry.identity, entry.id)), some(entry.event))
    and (reader is :staff
      or not (state.identities.row(entry.identity)?.reclaimed is some(at) and entry.id <= at))
}
