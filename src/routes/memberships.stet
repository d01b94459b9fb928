// Granting, revoking and moving. These name an identity and not an account, so that every
// membership has an identity to leave with.
import json { Json }
import server/http { Request, Response }
import server/verbs { Verbs }
import ../access { Staff }
import ../memberships
import ../room
import ../values { IdentityId, Name, Role }

pub fn add_routes(edit router: http.Router<Text>) {
  router.write("PUT /identities/:identity/memberships/:group", grant)
  router.write("DELETE /identities/:identity/memberships/:group", revoke)
  router.write("POST /identities/:identity/memberships/:group/move", move)
}

data NewRole is Json { role: Role }

fn grant(
  staff: Staff,
  request: Request,
  identity: IdentityId,
  group: Name,
  new: NewRole,
) -> Response {
  room.write(request, staff, :adds, (state, tx) => {
    memberships.grant(edit state, edit tx, identity, group, new.role)
    http.empty(204)
  })
}

fn revoke(staff: Staff, request: Request, identity: IdentityId, group: Name) -> Response {
  room.write(request, staff, :only_ends_access, (state, tx) => {
    memberships.revoke(edit state, edit tx, identity, group)
    http.empty(204)
  })
}

data Destination is Json { to: IdentityId }

fn move(
  staff: Staff,
  request: Request,
  identity: IdentityId,
  group: Name,
  destination: Destination,
) -> Response {
  room.write(request, staff, :adds, (state, tx) => {
    memberships.move(edit state, edit tx, identity, group, destination.to)
    http.empty(204)
  })
}
