// Reclaiming an identity for its employer, and finishing the reclaims that had too little room.
import error
import json { Json }
import tasks
import server/http { Request, Response }
import server/saved_state { Tx }
import server/verbs { Verbs }
import ../access { Staff }
import ../reclaims { Pace }
import ../room
import ../state { State }
import ../unless_waiting
import ../values { IdentityId, Label }
import ./views { Parts }

pub fn add_routes(edit router: http.Router<Text>) {
  // A reclaim is rehearsed, and may then work on its backlog.
  router.with(http.Options { cpu: 4s }, group => {
    group.write("POST /identities/:id/reclaim", take_back)
  })

  router.background(() => keep_catching_up())
}

data Claimant is Json { employer: Label }

// A reclaim is done at once if there's room. Otherwise it leaves a backlog, so its reply has no
// decisions, and they open as soon as they can.
fn take_back(staff: Staff, request: Request, id: IdentityId, claimant: Claimant) -> Response {
  employer = claimant.employer
  fits = room.fits(staff, (state, tx) => reclaim_at(edit state, edit tx, id, employer, :at_once))
  if not fits { return fall_back(staff, request, id, employer) }

  room.write(request, staff, :only_ends_access, (state, tx) => {
    reclaim_at(edit state, edit tx, id, employer, :at_once)
  }) catch error.Error { status: 507, .. } {
    fall_back(staff, request, id, employer)
  }
}

fn fall_back(staff: Staff, request: Request, id: IdentityId, employer: Label) -> Response {
  response = room.write(request, staff, :only_ends_access, (state, tx) => {
    reclaim_at(edit state, edit tx, id, employer, :by_backlog)
  })

  room.catch_up(cpu: :total(1s)) catch _ {}  // It's tried again in the background.
  response
}

fn reclaim_at(
  edit state: State,
  edit tx: Tx,
  id: IdentityId,
  employer: Label,
  pace: Pace,
) -> Response {
  outcome = unless_waiting.reclaim(edit state, edit tx, id, employer, pace)
  http.json_of(200, Parts.of(state, outcome))
}

// If there's no room, this fails and is started again, at least once a minute.
fn keep_catching_up() {
  while not tasks.is_canceled() {
    room.catch_up()
    _ = tasks.sleep(5s)
  }
}
