// Proves that a split undoes a merge, in what callers see of every account. Nothing calls this.
import server/saved_state { Tx }
import ./accounts
import ./events { Side }
import ./merges
import ./routes/views { AccountView }
import ./splits
import ./state { State }
import ./values { IdentityId }

// Any merge that's made can be split. If nothing comes between the two, `anyone`'s account is then
// exactly as it was, with its id, identities, merges, memberships and settings.
pub fn split_undoes_merge(
  edit state: State,
  edit merging: Tx,
  edit splitting: Tx,
  other_session: Str,
  choices: Map<Text, Side>,
  anyone: IdentityId,
) -> ProofOnly<Bool> fails nothing {
  claim result

  original = copy state
  before = AccountView.of(state, accounts.of_identity(state, anyone))
  made = merges.merge(edit state, edit merging, other_session, choices) catch _ {
    return proof_only(true)
  }

  _ = splits.split(edit state, edit splitting, made.id) catch _ { return proof_only(false) }
  after = AccountView.of(state, accounts.of_identity(state, anyone))
  proof accounts.depends_only_on_rows(original, state, anyone)
  proof_only(identical(before, after))
}
