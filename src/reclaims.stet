// An employer takes back one of its identities. From then on, whoever signs in with it may be a
// stranger to the customer.
import error
import server/saved_state { Tx }
import ./accounts { Account }
import ./backlogs
import ./callers { check_role, staff_role }
import ./decisions { Open }
import ./decisions/heirs
import ./decisions/offers
import ./events { Reclaimed }
import ./history
import ./proposals
import ./settings { Resolved }
import ./splits { Outcome }
import ./state { Identity, Link, links_stay_recorded, State }
import ./values { IdentityId, Label, Name, Stamp }

// Ending the leaver's access is always small, but the decisions and dismissals can take megabytes.
// If there's no room for those, they're left to a backlog (src/backlogs.stet).
pub type Pace = at_once | by_backlog

// Leaves the identity alone in its account, with the memberships and settings that came through it.
// The outcome's first part is that account.
pub fn reclaim(
  edit state: State,
  edit tx: Tx,
  id: IdentityId,
  employer: Label,
  pace: Pace,
) -> Outcome {
  claim succeeds
    == ((old tx).role == staff_role and (old state).identities.row(id)?.employer == employer)
  claim if fails { identical(state, old state) }
  claim state.has_same_holdings(old state)
  claim state.keeps_history_of(old state) and state.records_links_since(old state)

  // The identity is cut off, and has nothing left that leads to the customer.
  claim if succeeds { is_taken_back(state, id) }
  claim if succeeds and pace is :at_once and (old state).has_no_self_link() {
    state.asks_nothing_of(id)
  }

  // Other merges stand, as do other identities and their sessions and decisions. None is added.
  claim leaves_others_alone(old state, state, id)
  claim heirs.keeps_others(old state, state, id)
  claim if pace is :by_backlog { identical(state.decisions, old state.decisions) }

  // Each account that's left is offered what it loses of the settings that were changed while
  // merged.
  claim if succeeds and pace is :at_once {
    account = accounts.of_identity(old state, id)
    had = settings.of_account(old state, account)
    left = State { ..state, identities: (old state).identities }
    every merge: Stamp {
      if (old state).links.row(merge) is some(link)
          and (link.first.identity == id or link.second.identity == id) {
        end = link.across_from(id)
        side = accounts.of_identity(left, end)
        offers.offers_what_is_lost(state, end, merge, account, had, settings.of_account(left, side))
      }
    }
  }

  claim offers.asks_only_who_merged(old state, state)

  identity = claimed(state, tx, id, employer)
  whole = accounts.of_identity(state, id)

  // A backlog works these out later, when there's room for them.
  merged = if pace is :at_once { settings.of_account(state, whole) } else { Map<Name, Resolved>() }

  began = tx.new_id()  // A backlog's key has to sort before the reclaim's entries in the history.
  undone = undo_merges(edit state, edit tx, id)
  spec unlinked = state
  end_sessions(edit state, id)
  neighbors = undone.map(((_, link)) => link.across_from(id))
  proposals.after_reclaim(edit state, neighbors)

  var opened = List<Open>()
  match pace {
    :at_once => {
      proposals.forget(edit state, id)
      heirs.hand_over_all(edit state, edit tx, id, undone)
      opened = ask_the_others(edit state, edit tx, id, undone, whole, merged)
    }
    :by_backlog => state.backlogs.insert(began, backlogs.of_reclaim(state, tx, id, whole, undone))
  }

  mark_reclaimed(edit state, edit tx, id, identity, employer)
  proof links_stay_recorded(old state, unlinked, state)
  Outcome { parts: ([id] + neighbors).map(end => accounts.of_identity(state, end)), opened }
}

// Fails unless staff are asking, and the identity is that employer's.
fn claimed(state: State, tx: Tx, id: IdentityId, employer: Label) -> Identity {
  check_role(tx, staff_role)
  identity = error.found(state.identities.get(id))
  if identity.employer != employer {
    fail error.conflict("That isn't this employer's identity.", code: "not_the_employer")
  }

  identity
}

// This has to come last, since it hides from customers all that's been recorded for the identity so
// far, and the values that were copied to it.
fn mark_reclaimed(
  edit state: State,
  edit tx: Tx,
  id: IdentityId,
  identity: Identity,
  employer: Label,
) {
  state.identities.put(id, Identity { ..identity, addresses: [], reclaimed: tx.new_id() })
  history.record(edit state, edit tx, id, :reclaimed(Reclaimed { employer }))
}

// The employer could sign in as this identity, so no merge that it proved can be trusted. Returns
// those merges, oldest first.
fn undo_merges(edit state: State, edit tx: Tx, id: IdentityId) -> List<(Stamp, Link)> {
  claim identical(state, State { ..old state, links: state.links, history: state.history })
  claim state.is_unlinked(id) and keeps_other_links(old state, state, id)
  claim state.keeps_history_of(old state) and state.records_links_since(old state)
  claim every (merge, link) in result { identical((old state).links.row(merge), some(link)) }
  claim every key: Stamp {
    if (old state).links.row(key) is some(link)
        and (link.first.identity == id or link.second.identity == id) {
      any row in result { row.0 == key and identical(row.1, link) }
    }
  }

  links = state.links.all_with_key(it => it.end, id).to_list()
  for done, (merge, link) in links {
    invariant every key: Stamp {
      if state.links.row(key) is some(left)
          and (left.first.identity == id or left.second.identity == id) {
        any i in done..links.size { links[i].0 == key }
      }
    }

    invariant state.keeps_history_of(old state) and state.records_links_since(old state)
    invariant keeps_other_links(old state, state, id)

    splits.unlink(edit state, edit tx, merge, link, :reclaimed)
  }

  links
}

fn end_sessions(edit state: State, id: IdentityId) {
  claim identical(state, State { ..old state, sessions: state.sessions })
  claim every session: Text { state.sessions.row(session)?.identity != id }
  claim keeps_other_sessions(old state, state, id)

  for session in state.sessions.all_with_key(it => it.identity, id).keys() {
    state.sessions.remove(session)
  }
}

// `links` are the merges that were undone, and `merged` is the settings that the `whole` account
// had.
fn ask_the_others(
  edit state: State,
  edit tx: Tx,
  id: IdentityId,
  links: [(Stamp, Link)],
  whole: Account,
  merged: Map<Name, Resolved>,
) -> List<Open> {
  claim identical(state, State { ..old state, decisions: state.decisions })
  claim asks_across(id, links, old state, state)
  claim every (merge, link) in links {
    end = link.across_from(id)
    side = accounts.of_identity(old state, end)
    own = settings.of_account(old state, side)
    offers.offers_what_is_lost(state, end, merge, whole, merged, own)
  }

  var opened = List<Open>()
  for (merge, link) in links {
    neighbor = link.across_from(id)
    opened += offers.ask_about_settings(edit state, edit tx, merge, whole, merged, neighbor)
  }

  opened
}

// Whether decisions were only added, each about one of `links` and for its end across from `id`.
spec fn asks_across(id: IdentityId, links: [(Stamp, Link)], before: State, after: State) -> Bool {
  every key: Stamp {
    identical(after.decisions.row(key), before.decisions.row(key))
      or (before.decisions.row(key) is none
        and after.decisions.row(key) is some(new)
        and any (merge, link) in links {
          new.merge == merge and new.identity == link.across_from(id)
        })
  }
}

// Whether it's marked as reclaimed, and has no link, session or address.
spec fn is_taken_back(state: State, id: IdentityId) -> Bool {
  state.is_unlinked(id)
    and (every session: Text { state.sessions.row(session)?.identity != id })
    and state.identities.row(id) is some(taken)
    and taken.addresses.is_empty()
    and taken.reclaimed is not none
}

spec fn leaves_others_alone(before: State, after: State, id: IdentityId) -> Bool {
  after.identities.differs_only_at(before.identities, id)
    and keeps_other_links(before, after, id)
    and keeps_other_sessions(before, after, id)
}

spec fn keeps_other_links(before: State, after: State, id: IdentityId) -> Bool {
  every key: Stamp {
    identical(after.links.row(key), before.links.row(key))
      or (after.links.row(key) is none
        and before.links.row(key) is some(link)
        and (link.first.identity == id or link.second.identity == id))
  }
}

spec fn keeps_other_sessions(before: State, after: State, id: IdentityId) -> Bool {
  every key: Text {
    identical(after.sessions.row(key), before.sessions.row(key))
      or (after.sessions.row(key) is none and before.sessions.row(key)?.identity == id)
  }
}
