// Taking an account apart again.
import error
import server/saved_state { Tx }
import ./accounts { Account }
import ./events { Undone }
import ./history
import ./state { State }
import ./values { Stamp }

// The accounts that a split leaves.
pub data Outcome { parts: List<Account> }

// Undoes one merge, which needn't be the latest. Each other merge stands, so an identity stays with
// the one that it was signed in beside. Fails with 404 if there's no such merge, or it's undone.
pub fn split(edit state: State, edit tx: Tx, merge: Stamp) -> Outcome {
  link = error.found(state.links.get(merge))
  state.links.remove(merge)
  undone = Undone { merge, identities: link.ends() }
  history.record_for_all(edit state, edit tx, link.ends(), :split(undone))
  Outcome { parts: link.ends().map(end => accounts.of_identity(state, end)) }
}
