// How a backlog remembers which values its merges kept. There may be no room to save their `kept`,
// and only the last to keep a value matters. So it has a byte for each of the account's stored
// settings, which is that merge's position, counting from 1, or 0 if none of them kept it.
import ./state { Backlog, Link, State }
import ./values { IdentityId, Name, Stamp }

pub fn pack(state: State, account: [IdentityId], undone: [(Stamp, Link)]) -> List<u8> {
  var packed = List<u8>()
  in_packed_order(state, account, (identity, name) => {
    last = undone.find_last_where(((_, link)) => link.kept.get(name) == identity)
    packed.push(if last is some(at) { u8(at + 1) } else { 0 })
  })

  packed
}

// Returns a `kept` for each of the merges that the backlog's reclaim undid.
pub fn unpack(state: State, backlog: Backlog) -> List<Map<Name, IdentityId>> {
  var kept = List.filled(backlog.undone.size, Map<Name, IdentityId>()), at = 0
  in_packed_order(state, backlog.account, (identity, name) => {
    position = backlog.keepers[at]
    if position > 0 { kept[position - 1][name] = identity }
    at += 1
  })

  kept
}

// Visits the stored settings of each identity in turn, by name. Saved backlogs are in this order,
// so it can't change. It makes no list of them, since a full store may have no room for one.
fn in_packed_order(state: State, account: [IdentityId], visit: fn(IdentityId, Name)) {
  for identity in account {
    for row in state.settings.all().under(identity) { visit(identity, row.key().1) }
  }
}
