// Taking an account apart again.
import error
import server/saved_state { Tx }
import ./accounts { Account }
import ./decisions { Open }
import ./decisions/notices
import ./decisions/offers
import ./decisions/questions
import ./events { SplitReason, Undone }
import ./history
import ./proposals
import ./settings
import ./state { Link, State }
import ./values { Stamp }

// The accounts that a split leaves, and the decisions that it opened.
pub data Outcome { parts: List<Account> = [], opened: List<Open> = [] }

// Undoes one merge, which needn't be the latest. Each other merge stands, so an identity stays with
// the one that it was signed in beside. Fails with 404 if there's no such merge, or it's undone.
pub fn split(edit state: State, edit tx: Tx, merge: Stamp) -> Outcome {
  // This is the reverse of `merges.merge`, so the one straight after the other restores everything.
  claim state.has_same_holdings(old state) and identical(state.identities, old state.identities)
  claim succeeds == ((old state).links.row(merge) is not none)
  claim state.links.row(merge) is none and state.links.differs_only_at(old state.links, merge)
  claim state.keeps_history_of(old state) and state.records_links_since(old state)

  // Open decisions stand, and new ones about settings go to the two identities that made the merge.
  claim every id: Stamp {
    if (old state).decisions.row(id) is some(open) {
      identical(state.decisions.row(id), some(open))
    }
  }

  claim offers.asks_only_who_merged(old state, state)

  // Each side is offered what it loses of the settings that were changed while merged.
  claim if (old state).links.row(merge) is some(undone) {
    account = accounts.of_identity(old state, undone.first.identity)
    had = settings.of_account(old state, account)
    every end in [undone.first.identity, undone.second.identity] {
      side = accounts.of_identity(state, end)
      offers.offers_what_is_lost(state, end, merge, account, had, settings.of_account(state, side))
    }
  }

  // Staff hear of each grant that has crossed between the sides, in either direction.
  claim if succeeds and (old state).links.row(merge) is some(undone) {
    a = accounts.of_identity(state, undone.first.identity)
    b = accounts.of_identity(state, undone.second.identity)
    notices.tells_of_each(state, merge, a, b, result.opened, result.opened)
      and notices.tells_of_each(state, merge, b, a, result.opened, result.opened)
  }

  link = error.found(state.links.get(merge))
  whole = accounts.of_identity(state, link.first.identity)
  merged = settings.of_account(state, whole)
  unlink(edit state, edit tx, merge, link, :mistake)

  (first_end, second_end) = (link.first.identity, link.second.identity)
  first = accounts.of_identity(state, first_end)
  second = accounts.of_identity(state, second_end)
  proposals.keep_apart(edit state, first, second)

  var opened = offers.ask_about_settings(edit state, edit tx, merge, whole, merged, first_end)
  opened += questions.ask_about_memberships(edit state, edit tx, merge, first, second_end)
  opened += offers.ask_about_settings(edit state, edit tx, merge, whole, merged, second_end)
  opened += questions.ask_about_memberships(edit state, edit tx, merge, second, first_end)
  opened += notices.tell_of_moves(edit state, edit tx, merge, first, second, opened)
  opened += notices.tell_of_moves(edit state, edit tx, merge, second, first, opened)
  Outcome { parts: [first, second], opened }
}

pub fn unlink(edit state: State, edit tx: Tx, merge: Stamp, link: Link, reason: SplitReason) {
  claim identical(state, State { ..old state, links: state.links, history: state.history })
  claim state.links.row(merge) is none and state.links.differs_only_at(old state.links, merge)
  claim state.keeps_history_of(old state)
  claim state.has_more_history(old state, link.first.identity)
  claim state.has_more_history(old state, link.second.identity)

  state.links.remove(merge)
  undone = Undone { merge, identities: link.ends(), reason }
  history.record_for_all(edit state, edit tx, link.ends(), :split(undone))
}
