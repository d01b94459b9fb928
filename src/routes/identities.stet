// An employer's identities.
import json { Json }
import server/http { Request }
import server/verbs { Verbs }
import ../access { Staff }
import ../accounts
import ../history
import ../state { database, Identity, State }
import ../values { AccountId, IdentityId }
import ./views { Listing, OfEmployer, Paging }

pub fn add_routes(edit router: http.Router<Text>) { router.read("GET /identities", list) }

// `memberships` counts the grants through this identity, and not the rest of its account's.
data Summary {
  identity: IdentityId,
  issuer: Text,
  subject: Text,
  addresses: List<Text>,
  account: AccountId,
  memberships: Int,
  reclaimed_at: Moment?,
}

Summary is Json { writes_null = true }

fn Summary.of(state: State, id: IdentityId, identity: Identity) -> Summary {
  Summary {
    identity: id,
    issuer: identity.issuer,
    subject: identity.subject,
    addresses: identity.addresses,
    account: accounts.of_identity(state, id).id(state),
    memberships: state.memberships.count_under(id),
    reclaimed_at: history.last_reclaimed_at(state, id),
  }
}

fn list(_: Staff, request: Request, wanted: OfEmployer, paging: Paging) -> Listing<Summary> {
  database.read(request, state => {
    rows = state.identities.all_with_key(it => it.employer, wanted.employer)
    page = rows.page(paging.from else "", paging.limit, (id, identity) => {
      some(Summary.of(state, id, identity))
    })

    Listing { items: page.items, next: page.next }
  })
}
