// Accounts aren't stored. An account is the identities that links join together, so a merge only
// adds a link, and no membership or setting ever has to be moved, or moved back.
import error
import ./state { Link, State }
import ./values { AccountId, IdentityId, Stamp }

// Personal identities come first, and then older ones. The links are oldest first.
pub data Account { identities: List<IdentityId>, links: List<(Stamp, Link)> }

pub fn of_identity(state: State, start: IdentityId) -> Account {
  claim result.identities.has(start)

  // Only a chain of links puts two identities in one account.
  claim every group: Set<IdentityId> {
    if group.has(start) and no_link_leaves(state, group) {
      every id in result.identities { group.has(id) }
    }
  }

  // An identity that has no link is alone in its account, and is in nobody else's.
  claim if state.is_unlinked(start) {
    every id in result.identities { id == start }
  }

  claim every id in result.identities { id == start or not state.is_unlinked(id) }

  var identities: List<IdentityId> = [start], links = List<(Stamp, Link)>(), done = 0
  while done < identities.size {
    invariant identities.has(start)
    invariant if state.is_unlinked(start) {
      every found in identities { found == start }
    }

    invariant every group: Set<IdentityId> {
      if group.has(start) and no_link_leaves(state, group) {
        every found in identities { group.has(found) }
      }
    }

    identity = identities[done]
    for (id, link) in state.links.all_with_key(it => it.end, identity).to_list() {
      invariant identities.has(start)
      invariant if state.is_unlinked(start) {
        every found in identities { found == start }
      }

      invariant every found in identities { found == start or not state.is_unlinked(found) }

      prove state.links.row(id) is some(row)
        and row.first == link.first
        and row.second == link.second
      prove link.first.identity == identity or link.second.identity == identity
      identities.push_unique(link.across_from(identity))
      if link.first.identity == identity { links.push((id, link)) }
    }

    done += 1
  }

  identities.sort_by(id => (state.identity(id).employer is not none, id))
  links.sort_by(((id, _)) => id)
  Account { identities, links }
}

spec fn no_link_leaves(state: State, group: Set<IdentityId>) -> Bool {
  every id: Stamp {
    if state.links.row(id) is some(link) {
      group.has(link.first.identity) == group.has(link.second.identity)
    }
  }
}

pub fn of_session(state: State, session: Str) -> Account {
  of_identity(state, state.session(session).identity)
}

// An id that was merged away still leads to its account. Fails with 404 if none has ever had it.
pub fn with_id(state: State, id: AccountId) -> Account {
  (identity, _) = error.found(state.identities.find(it => it.own_account, id))
  of_identity(state, identity)
}

// A personal identity is preferred, so that the id doesn't leave when an employer reclaims theirs.
pub fn Account.id(self, state: State) -> AccountId { state.identity(@identities[0]).own_account }
