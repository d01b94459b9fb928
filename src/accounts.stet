// Accounts aren't stored. An account is the identities that links join together, so a merge only
// adds a link, and no membership or setting ever has to be moved, or moved back.
import error
import ./state { Link, State }
import ./values { AccountId, IdentityId, Stamp }

// Personal identities come first, and then older ones. The links are oldest first.
pub data Account { identities: List<IdentityId>, links: List<(Stamp, Link)> }

pub fn of_identity(state: State, start: IdentityId) -> Account {
  var identities: List<IdentityId> = [start], links = List<(Stamp, Link)>(), done = 0
  while done < identities.size {
    identity = identities[done]
    for (id, link) in state.links.all_with_key(it => it.end, identity).to_list() {
      identities.push_unique(link.across_from(identity))
      if link.first.identity == identity { links.push((id, link)) }
    }

    done += 1
  }

  identities.sort_by(id => (state.identity(id).employer is not none, id))
  links.sort_by(((id, _)) => id)
  Account { identities, links }
}

pub fn of_session(state: State, session: Str) -> Account {
  of_identity(state, state.session(session).identity)
}

// An id that was merged away still leads to its account. Fails with 404 if none has ever had it.
pub fn with_id(state: State, id: AccountId) -> Account {
  (identity, _) = error.found(state.identities.find(it => it.own_account, id))
  of_identity(state, identity)
}

// A personal identity is preferred, so that the id doesn't leave when an employer reclaims theirs.
pub fn Account.id(self, state: State) -> AccountId { state.identity(@identities[0]).own_account }
