// The terms about stored data that claims in several modules use. None of this runs.
part of state

// Whether every membership and setting is as it was, and under the same identity.
pub spec fn State.has_same_holdings(self, other: State) -> Bool {
  identical(@memberships, other.memberships) and identical(@settings, other.settings)
}

pub spec fn State.is_personal(self, identity: IdentityId) -> Bool {
  @identities.row(identity) is some(row) and row.employer is none
}

pub spec fn State.works_for(self, identity: IdentityId, employer: Label) -> Bool {
  @identities.row(identity)?.employer == employer
}

// Whether each of the group's grants is through one of that employer's identities.
pub spec fn State.is_only_for(self, group: Name, employer: Label) -> Bool {
  every id: IdentityId {
    @memberships.row((id, group)) is none or @works_for(id, employer)
  }
}

pub spec fn State.is_unlinked(self, identity: IdentityId) -> Bool {
  every id: Stamp {
    if @links.row(id) is some(link) {
      link.first.identity != identity and link.second.identity != identity
    }
  }
}

// `State.rules` keeps this true, but a proof starts from any rows at all.
pub spec fn State.has_no_self_link(self) -> Bool {
  every id: Stamp {
    if @links.row(id) is some(link) { link.first.identity != link.second.identity }
  }
}

// Whether no open decision is for whoever is signed in as `identity`.
pub spec fn State.asks_nothing_of(self, identity: IdentityId) -> Bool {
  every id: Stamp {
    not (@decisions.row(id) is some(open) and open.is_for(identity))
  }
}

// Whether it has all of the history that `earlier` has, so that no identity has less.
pub spec fn State.keeps_history_of(self, earlier: State) -> Bool {
  (every key: (IdentityId, Stamp) {
    if earlier.history.row(key) is some(event) { identical(@history.row(key), some(event)) }
  }) and every id: IdentityId { @history_size(id) >= earlier.history_size(id) }
}

pub spec fn State.has_more_history(self, earlier: State, identity: IdentityId) -> Bool {
  @history_size(identity) > earlier.history_size(identity)
}

// Whether both ends of each link that's been added or removed since `earlier` have more history.
pub spec fn State.records_links_since(self, earlier: State) -> Bool {
  every id: Stamp {
    if not identical(@links.row(id), earlier.links.row(id))
        and (@links.row(id) else earlier.links.row(id)) is some(link) {
      @has_more_history(earlier, link.first.identity)
        and @has_more_history(earlier, link.second.identity)
    }
  }
}

pub proof fn links_stay_recorded(first: State, middle: State, last: State) {
  require middle.keeps_history_of(first) and middle.records_links_since(first)
  require last.keeps_history_of(middle) and identical(last.links, middle.links)
  claim last.keeps_history_of(first) and last.records_links_since(first)
}

spec fn State.history_size(self, identity: IdentityId) -> Int {
  @history.count_in(:under(identity))
}
