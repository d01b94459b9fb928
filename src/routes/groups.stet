// Who owns a group, and who's in it.
import error
import json { Json }
import server/http { Request, Response }
import server/verbs { Verbs }
import ../access { Staff }
import ../accounts
import ../groups { Plan }
import ../room
import ../state { database, Membership, State }
import ../values { AccountId, IdentityId, Label, Name, Role }
import ./views { Listing, OfEmployer, Paging }

pub fn add_routes(edit router: http.Router<Text>) {
  router.read("GET /groups/:group/members", list_members)
  router.read("GET /groups", list_owned)
  router.read("GET /groups/:group/owner", show_owner)
  router.write("DELETE /groups/:group/owner", remove_owner)

  // A group is settled in one change, however many grants it has. 10,000 take about five seconds if
  // they're all in the largest accounts.
  router.with(http.Options { cpu: 30s }, settling => {
    settling.read("POST /groups/:group/owner/preview", preview)
    settling.write("PUT /groups/:group/owner", set_owner)
  })
}

data Ownership is Json { employer: Label }

fn show_owner(_: Staff, request: Request, group: Name) -> Ownership {
  database.read(request, state => {
    Ownership { employer: error.found(state.owners.get(group)).employer }
  })
}

fn preview(_: Staff, request: Request, group: Name, wanted: Ownership) -> Plan {
  database.read(request, state => groups.plan_for(state, group, wanted.employer, settle: true))
}

data NewOwner is Json { employer: Label, settle: Bool = false }

fn set_owner(staff: Staff, request: Request, group: Name, new: NewOwner) -> Response {
  room.write(request, staff, :adds_and_ends_access, (state, tx) => {
    http.json_of(200, groups.set_owner(edit state, edit tx, group, new.employer, new.settle))
  })
}

fn remove_owner(staff: Staff, request: Request, group: Name) -> Response {
  room.write(request, staff, :only_removes, (state, tx) => {
    groups.remove_owner(edit state, tx, group)
    http.empty(204)
  })
}

data GroupView is Json { group: Name }

fn list_owned(
  _: Staff,
  request: Request,
  wanted: OfEmployer,
  paging: Paging,
) -> Listing<GroupView> {
  database.read(request, state => {
    rows = state.owners.all_with_key(it => it.employer, wanted.employer)
    page = rows.page(paging.from else "", paging.limit, (group, _) => some(GroupView { group }))
    Listing { items: page.items, next: page.next }
  })
}

data MemberView {
  identity: IdentityId,
  issuer: Text,
  subject: Text,
  employer: Text?,
  account: AccountId,
  role: Role,
  granted_by: Text,
  granted_at: Moment,
}

MemberView is Json { writes_null = true }

fn MemberView.of(state: State, id: IdentityId, membership: Membership) -> MemberView {
  identity = state.identity(id)
  MemberView {
    identity: id,
    issuer: identity.issuer,
    subject: identity.subject,
    employer: identity.employer,
    account: accounts.of_identity(state, id).id(state),
    role: membership.role,
    granted_by: membership.granted_by,
    granted_at: membership.granted_at,
  }
}

fn list_members(_: Staff, request: Request, group: Name, paging: Paging) -> Listing<MemberView> {
  database.read(request, state => {
    rows = state.memberships.all_with_key(it => it.group, group)
    page = rows.page(paging.from else "", paging.limit, ((id, _), membership) => {
      some(MemberView.of(state, id, membership))
    })

    Listing { items: page.items, next: page.next }
  })
}
