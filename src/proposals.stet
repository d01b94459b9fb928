// Identities that may be the same customer's. A proposal only suggests where to sign in: merging
// neither needs one nor looks at them.
import error
import json { Json }
import system
import server/store { Page }
import ./accounts { Account }
import ./pages
import ./state { State }
import ./values { IdentityId, PageSize }

pub type Reason = same_address | separated_by_reclaim

// This is shown before any proof of control, so it has only an address that the account has too.
pub data Proposal { identity: IdentityId, issuer: Text, reason: Reason, address: Text? }
pub Proposal is Json

// Returns the proposals for the oldest identities that come after `cursor`.
pub fn page(
  state: State,
  account: Account,
  cursor: IdentityId?,
  limit: PageSize,
) -> Page<Proposal> {
  var candidates = Set<IdentityId>()
  for own in account.identities {
    for (_, other) in state.pairs.all().under(own).after(cursor.map(id => (own, id))).keys() {
      candidates.add(other)
    }
  }

  // Any number of identities may share an address, so this takes just a page's worth for each.
  for address in addresses_of(state, account) {
    var taken = 0
    for row in state.identities.all_with_key(it => it.address, address).after(cursor) {
      if is_ruled_out(state, account, row.key()) { continue }
      candidates.add(row.key())
      taken += 1
      if taken > limit { break }
    }
  }

  var found = List<Proposal>()
  for other in candidates.keys().sorted() {
    found.push(proposal_for(state, account, other) else continue)
    if found.size > limit { break }
  }

  pages.first_of(found, limit, proposal => Text(proposal.identity))
}

fn proposal_for(state: State, account: Account, id: IdentityId) -> Proposal? {
  other = try state.identities.get(id)
  if is_ruled_out(state, account, id) { return none }
  if account.identities.any(own => state.pairs.get((own, id)) == :separated_by_reclaim) {
    return Proposal {
      identity: id,
      issuer: other.issuer,
      reason: :separated_by_reclaim,
      address: none,
    }
  }

  own = addresses_of(state, account)
  address = try other.address_keys().first_where(key => own.has(key))
  Proposal { identity: id, issuer: other.issuer, reason: :same_address, address }
}

fn addresses_of(state: State, account: Account) -> Set<Text> {
  Set.of(account.identities.flat_map(id => state.identity(id).address_keys()))
}

fn is_ruled_out(state: State, account: Account, other: IdentityId) -> Bool {
  account.identities.any(own => own == other or state.pairs.get((own, other)) == :kept_apart)
}

// Fails with 404 unless `other` is proposed to the account.
pub fn dismiss(edit state: State, account: Account, other: IdentityId) {
  _ = error.found(proposal_for(state, account, other))
  for own in account.identities { state.pairs.put((own, other), :kept_apart) }
}

// A merge that was a mistake isn't proposed again.
pub fn keep_apart(edit state: State, first: Account, second: Account) {
  for a in first.identities {
    for b in second.identities {
      state.pairs.put((a, b), :kept_apart)
      state.pairs.put((b, a), :kept_apart)
    }
  }
}

// A reclaimed identity starts afresh. This forgets at most `limit` of the others.
pub fn forget(edit state: State, reclaimed: IdentityId, limit: Size = system.no_limit) {
  claim identical(state, State { ..old state, pairs: state.pairs })

  for (_, other) in state.pairs.all().under(reclaimed).limit(limit).keys() {
    state.pairs.remove((reclaimed, other))
    if state.pairs.get((other, reclaimed)) == :separated_by_reclaim {
      state.pairs.remove((other, reclaimed))
    }
  }
}

// `neighbors` were joined only through a reclaimed identity, and may well be one person's. That
// overrules what any identity in their accounts had said against each other.
pub fn after_reclaim(edit state: State, neighbors: [IdentityId]) {
  claim identical(state, State { ..old state, pairs: state.pairs })

  for a in neighbors {
    account = accounts.of_identity(state, a)
    for b in neighbors {
      if a == b { continue }
      for own in account.identities {
        if state.pairs.get((own, b)) == :kept_apart { state.pairs.remove((own, b)) }
      }

      state.pairs.put((a, b), :separated_by_reclaim)
    }
  }
}
