// Who's in a group.
import json { Json }
import server/http { Request }
import server/verbs { Verbs }
import ../access { Staff }
import ../accounts
import ../state { database, Membership, State }
import ../values { AccountId, IdentityId, Name, Role }
import ./views { Listing, Paging }

pub fn add_routes(edit router: http.Router<Text>) {
  router.read("GET /groups/:group/members", list_members)
}

data MemberView {
  identity: IdentityId,
  issuer: Text,
  subject: Text,
  employer: Text?,
  account: AccountId,
  role: Role,
  granted_by: Text,
  granted_at: Moment,
}

MemberView is Json { writes_null = true }

fn MemberView.of(state: State, id: IdentityId, membership: Membership) -> MemberView {
  identity = state.identity(id)
  MemberView {
    identity: id,
    issuer: identity.issuer,
    subject: identity.subject,
    employer: identity.employer,
    account: accounts.of_identity(state, id).id(state),
    role: membership.role,
    granted_by: membership.granted_by,
    granted_at: membership.granted_at,
  }
}

fn list_members(_: Staff, request: Request, group: Name, paging: Paging) -> Listing<MemberView> {
  database.read(request, state => {
    rows = state.memberships.all_with_key(it => it.group, group)
    page = rows.page(paging.from else "", paging.limit, ((id, _), membership) => {
      some(MemberView.of(state, id, membership))
    })

    Listing { items: page.items, next: page.next }
  })
}
