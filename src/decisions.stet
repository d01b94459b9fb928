// What a split leaves for someone to decide. Until they do, everything stays with the identity that
// it came through. There are three kinds: offers for customers, and questions and notices for
// staff. src/decisions/ has a module that opens each, one for answers, and one for a reclaim's
// heirs.
import server/saved_state { Tx }
import server/store { Page }
import ./accounts { Account }
import ./events { Question }
import ./pages
import ./state { Decision, State }
import ./values { IdentityId, PageSize, Stamp }

pub data Open { id: Stamp, decision: Decision }

pub fn open(
  edit state: State,
  edit tx: Tx,
  identity: IdentityId,
  merge: Stamp,
  question: Question,
) -> Open {
  id = tx.new_id()
  decision = Decision { identity, merge, opened_at: tx.now, question }
  state.decisions.insert(id, decision)
  Open { id, decision }
}

// Returns the oldest of the customer's decisions that come after `cursor`.
pub fn page(state: State, account: Account, cursor: Stamp?, limit: PageSize) -> Page<Open> {
  claim every it in result.items { is_open_for(state, account, it) }

  var found = List<Open>()
  for identity in account.identities {
    invariant every it in found { is_open_for(state, account, it) }

    rows = state.decisions.all_with_key(it => it.for_customer, identity).after(cursor)
    for (id, decision) in rows.limit(limit + 1).to_list() {
      invariant every it in found { is_open_for(state, account, it) }

      found.push(Open { id, decision })
    }
  }

  found.sort_by(it => it.id)
  pages.first_of(found, limit, it => it.id)
}

spec fn is_open_for(state: State, account: Account, it: Open) -> Bool {
  identical(state.decisions.row(it.id), some(it.decision))
    and it.decision.question is :setting(_)
    and account.identities.has(it.decision.identity)
}

// Whether the decisions differ only by new ones for staff, about `holder`'s memberships.
pub spec fn only_asks_staff(holder: Account, before: State, after: State) -> Bool {
  every id: Stamp {
    identical(after.decisions.row(id), before.decisions.row(id))
      or (before.decisions.row(id) is none
        and after.decisions.row(id) is some(new)
        and new.question is not :setting(_)
        and holder.identities.has(new.identity))
  }
}
