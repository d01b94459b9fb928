// Accounts aren't stored. An account is the identities that links join together, so a merge only
// adds a link, and no membership or setting ever has to be moved, or moved back.
import error
import ./state { Link, State }
import ./values { AccountId, IdentityId, Stamp }

// Personal identities come first, and then older ones. The links are oldest first.
pub data Account { identities: List<IdentityId>, links: List<(Stamp, Link)> }

pub fn of_identity(state: State, start: IdentityId) -> Account {
  claim result.identities.has(start)

  // Only a chain of links puts two identities in one account.
  claim every group: List<IdentityId> {
    if group.has(start) and no_link_leaves(state, group) {
      every id in result.identities { group.has(id) }
    }
  }

  claim every id: IdentityId { result.identities.has(id) == are_joined(state, start, id) }

  // An identity that has no link is alone in its account, and is in nobody else's.
  claim if state.is_unlinked(start) {
    every id in result.identities { id == start }
  }

  claim every id in result.identities { id == start or not state.is_unlinked(id) }

  // It has every identity and every link that's joined to it, each once and in order.
  claim is_whole(state, result)
  claim is_in_order(state, result)

  var identities: List<IdentityId> = [start], links = List<(Stamp, Link)>(), done = 0
  while done < identities.size {
    invariant identities.has(start)
    invariant if state.is_unlinked(start) {
      every found in identities { found == start }
    }

    invariant every group: List<IdentityId> {
      if group.has(start) and no_link_leaves(state, group) {
        every found in identities { group.has(found) }
      }
    }

    invariant every found in identities { are_joined(state, start, found) }
    invariant 0 <= done <= identities.size
    invariant identities.all_distinct(it => it) and links.all_distinct(it => it.0)
    invariant every i in 0..done { has_links_of(state, identities[i], identities, links) }
    invariant every (id, link) in links {
      identical(state.links.row(id), some(link))
        and any i in 0..done { identities[i] == link.first.identity }
    }

    identity = identities[done]
    rows = state.links.all_with_key(it => it.end, identity).to_list()
    for at, (id, link) in rows {
      invariant done < identities.size and identities[done] == identity
      invariant identities.all_distinct(it => it) and links.all_distinct(it => it.0)
      invariant every i in 0..done { has_links_of(state, identities[i], identities, links) }
      invariant every j in 0..at { has_link(identity, rows[j].0, rows[j].1, identities, links) }
      invariant every (key, found) in links {
        identical(state.links.row(key), some(found))
          and ((any i in 0..done { identities[i] == found.first.identity })
            or (found.first.identity == identity and any j in 0..at { rows[j].0 == key }))
      }

      invariant identities.has(start)
      invariant every found in identities { are_joined(state, start, found) }
      invariant if state.is_unlinked(start) {
        every found in identities { found == start }
      }

      invariant every found in identities { found == start or not state.is_unlinked(found) }

      prove state.links.row(id) is some(row)
        and row.first == link.first
        and row.second == link.second
      prove link.first.identity == identity or link.second.identity == identity
      identities.push_unique(link.across_from(identity))
      if link.first.identity == identity { links.push((id, link)) }
    }

    done += 1
  }

  identities.sort_by(id => (state.identity(id).employer is not none, id))
  links.sort_by(((id, _)) => id)
  Account { identities, links }
}

// The claims above leave only one answer, so it can't matter how the links came to be as they are.
pub proof fn depends_only_on_rows(a: State, b: State, start: IdentityId) {
  require identical(a.identities, b.identities)
  require every id: Stamp { identical(a.links.row(id), b.links.row(id)) }
  claim if of_identity(a, start) returns first and of_identity(b, start) returns second {
    identical(first, second)
  }

  if of_identity(a, start) returns first and of_identity(b, start) returns second {
    prove no_link_leaves(b, first.identities)
    prove no_link_leaves(a, second.identities)
    same_members_sorted(first.identities, second.identities, (x, y) => comes_before(a, x, y))
    same_members_sorted(first.links, second.links, (x, y) => x.0 < y.0)
  }
}

// Whether each link has both ends in the account and is one of its links, or has neither.
spec fn is_whole(state: State, account: Account) -> Bool {
  (every (id, link) in account.links {
    identical(state.links.row(id), some(link)) and account.identities.has(link.first.identity)
  })
    and every id: Stamp {
      if state.links.row(id) is some(link) {
        account.identities.has(link.first.identity) == account.identities.has(link.second.identity)
          and (not account.identities.has(link.first.identity)
            or any row in account.links { row.0 == id })
      }
    }
}

spec fn is_in_order(state: State, account: Account) -> Bool {
  account.identities.strictly_sorted((a, b) => comes_before(state, a, b))
    and account.links.strictly_sorted((a, b) => a.0 < b.0)
}

spec fn comes_before(state: State, a: IdentityId, b: IdentityId) -> Bool {
  if state.is_personal(a) == state.is_personal(b) { a < b } else { state.is_personal(a) }
}

spec fn has_links_of(
  state: State,
  end: IdentityId,
  identities: [IdentityId],
  links: [(Stamp, Link)],
) -> Bool {
  every id: Stamp {
    if state.links.row(id) is some(link)
        and (link.first.identity == end or link.second.identity == end) {
      has_link(end, id, link, identities, links)
    }
  }
}

spec fn has_link(
  end: IdentityId,
  id: Stamp,
  link: Link,
  identities: [IdentityId],
  links: [(Stamp, Link)],
) -> Bool {
  identities.has(link.first.identity)
    and identities.has(link.second.identity)
    and (link.first.identity != end or any row in links { row.0 == id })
}

// Whether a chain of links joins the two, so that they can't be parted without cutting one.
pub spec fn are_joined(state: State, a: IdentityId, b: IdentityId) -> Bool {
  every group: List<IdentityId> {
    if no_link_leaves(state, group) { group.has(a) == group.has(b) }
  }
}

spec fn no_link_leaves(state: State, group: List<IdentityId>) -> Bool {
  every id: Stamp {
    if state.links.row(id) is some(link) {
      group.has(link.first.identity) == group.has(link.second.identity)
    }
  }
}

pub fn of_session(state: State, session: Str) -> Account {
  of_identity(state, state.session(session).identity)
}

// An id that was merged away still leads to its account. Fails with 404 if none has ever had it.
pub fn with_id(state: State, id: AccountId) -> Account {
  (identity, _) = error.found(state.identities.find(it => it.own_account, id))
  of_identity(state, identity)
}

// A personal identity is preferred, so that the id doesn't leave when an employer reclaims theirs.
pub fn Account.id(self, state: State) -> AccountId { state.identity(@identities[0]).own_account }

// The identities that the account's merges up to `stamp` join to `start`.
pub fn Account.joined_to(self, start: IdentityId, stamp: Stamp) -> List<IdentityId> {
  claim every id: IdentityId { result.has(id) == @were_joined(start, id, stamp) }

  var joined: List<IdentityId> = [start], done = 0
  while done < joined.size {
    end = joined[done]
    for at, (id, link) in @links {
      invariant every found in joined { @were_joined(start, found, stamp) }
      invariant every i in 0..done {
        every merge in @links { follows(merge, stamp, joined[i], joined) }
      }

      invariant every j in 0..at { follows(@links[j], stamp, end, joined) }

      if id <= stamp and link.ends().has(end) { joined.push_unique(link.across_from(end)) }
    }

    done += 1
  }

  joined
}

// Like `are_joined`, but with only the account's merges up to `stamp`.
pub spec fn Account.were_joined(self, a: IdentityId, b: IdentityId, stamp: Stamp) -> Bool {
  every group: List<IdentityId> {
    if @no_merge_leaves(group, stamp) { group.has(a) == group.has(b) }
  }
}

spec fn Account.no_merge_leaves(self, group: List<IdentityId>, stamp: Stamp) -> Bool {
  every (id, link) in @links {
    id > stamp or group.has(link.first.identity) == group.has(link.second.identity)
  }
}

// Whether `found` has both ends of the merge, if it was made by `stamp` and `end` is one of them.
spec fn follows(merge: (Stamp, Link), stamp: Stamp, end: IdentityId, found: [IdentityId]) -> Bool {
  (first, second) = (merge.1.first.identity, merge.1.second.identity)
  merge.0 > stamp or (first != end and second != end) or (found.has(first) and found.has(second))
}
