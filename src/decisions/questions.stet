// Asking staff whether a membership was meant for the other side of a mistaken merge.
import server/saved_state { Tx }
import ../accounts { Account }
import ../decisions { Open }
import ../events { MembershipQuestion }
import ../state { State }
import ../values { IdentityId, Stamp }

// Asks staff about each membership that `holder` was granted while merged, and that the account of
// `other_end` loses. One that came through an employer's identity always leaves with it, so there's
// nothing to ask.
pub fn ask_about_memberships(
  edit state: State,
  edit tx: Tx,
  merge: Stamp,
  holder: Account,
  other_end: IdentityId,
) -> List<Open> {
  claim identical(state, State { ..old state, decisions: state.decisions })
  claim decisions.only_asks_staff(holder, old state, state)

  other = accounts.of_identity(state, other_end)

  // A personal identity is preferred, so that a reclaim won't take the membership away.
  move_to = if state.identity(other_end).employer is none { other_end } else { other.identities[0] }
  var opened = List<Open>()
  for identity in holder.identities {
    if state.identity(identity).employer is not none { continue }
    for ((_, group), membership) in state.memberships.all().under(identity).to_list() {
      first_granted = membership.first_granted
      is_missing = not other.identities.any(id => state.memberships.has((id, group)))
      if first_granted > merge and is_missing {
        question =
          MembershipQuestion(group, membership.role, first_granted, held_by: identity, move_to)
        opened.push(decisions.open(edit state, edit tx, identity, merge, :membership(question)))
      }
    }
  }

  opened
}
