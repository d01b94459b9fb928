// An employer takes back one of its identities. From then on, whoever signs in with it may be a
// stranger to the customer.
import error
import server/saved_state { Tx }
import ./accounts
import ./decisions
import ./events { Reclaimed }
import ./history
import ./proposals
import ./settings
import ./splits { Outcome }
import ./state { Identity, State }
import ./values { IdentityId, Label, Stamp }

// Leaves the identity alone in its account, with the memberships and settings that came through it.
// The outcome's first part is that account.
pub fn reclaim(edit state: State, edit tx: Tx, id: IdentityId, employer: Label) -> Outcome {
  claim succeeds == ((old state).identities.row(id)?.employer == employer)
  claim state.has_same_holdings(old state)
  claim if succeeds { state.is_unlinked(id) }
  claim if succeeds {
    every session: Text { state.sessions.row(session)?.identity != id }
  }

  claim state.records_links_since(old state)

  identity = error.found(state.identities.get(id))
  if identity.employer != employer {
    fail error.conflict("That isn't this employer's identity.", code: "not_the_employer")
  }

  merged = settings.of_account(state, accounts.of_identity(state, id))

  // The employer could sign in as this identity, so no merge that it proved can be trusted.
  links = state.links.all_with_key(it => it.end, id).to_list()
  for done, (merge, link) in links {
    invariant every key: Stamp {
      if state.links.row(key) is some(left)
          and (left.first.identity == id or left.second.identity == id) {
        any i in done..links.size { links[i].0 == key }
      }
    }

    invariant state.keeps_history_of(old state) and state.records_links_since(old state)
    invariant every key: Stamp {
      state.links.row(key) is none or identical(state.links.row(key), (old state).links.row(key))
    }

    splits.unlink(edit state, edit tx, merge, link, :reclaimed)
  }

  for session in state.sessions.all_with_key(it => it.identity, id).keys() {
    state.sessions.remove(session)
  }

  neighbors = links.map(((_, link)) => link.across_from(id))
  decisions.hand_over(edit state, edit tx, id, heir: neighbors.first())
  proposals.after_reclaim(edit state, id, neighbors)

  var outcome = Outcome { parts: [accounts.of_identity(state, id)] }
  for (merge, link) in links {
    part = accounts.of_identity(state, link.across_from(id))
    outcome.opened += decisions.ask_about_settings(edit state, edit tx, merge, merged, part)
    outcome.parts.push(part)
  }

  // This comes last, since it hides from customers all that's been recorded for the identity so
  // far, and the values that were copied to it.
  state.identities.put(id, Identity { ..identity, addresses: [], reclaimed: tx.new_id() })
  history.record(edit state, edit tx, id, :reclaimed(Reclaimed { employer }))
  outcome
}
