// Undoing a mistaken merge, and reclaiming an identity for its employer.
import error
import json { Json }
import tasks
import server/http { Request, Response }
import server/saved_state { Tx }
import server/verbs { Verbs }
import ../access { Customer, Staff }
import ../accounts
import ../reclaims
import ../room
import ../splits { Outcome }
import ../state { check_role, database, staff_role, State }
import ../values { AccountId, IdentityId, Label }
import ./views { DecisionView }

pub fn add_routes(edit router: http.Router<Text>) {
  // Splitting the largest account opens thousands of decisions.
  router.with(http.Options { cpu: 2s }, group => {
    group.write("POST /me/merges/:id/split", split_own)
    group.write("POST /merges/:id/split", split)
  })

  // A reclaim is rehearsed, and may then work on its backlog.
  router.with(
    http.Options { cpu: 4s },
    group => group.write("POST /identities/:id/reclaim", reclaim),
  )
  router.background(() => keep_catching_up())
}

data OwnPart is Json { account: AccountId, decisions: List<DecisionView> }
data Parts is Json { accounts: List<AccountId>, decisions: List<DecisionView> }

fn Parts.of(state: State, outcome: Outcome) -> Parts {
  Parts {
    accounts: outcome.parts.map(part => part.id(state)),
    decisions: outcome.opened.map(DecisionView.of),
  }
}

// The other part may be someone else's, so the customer is only told about their own.
fn split_own(customer: Customer, request: Request, id: Text) -> Response {
  database.write(request, customer.caller, (state, tx) => {
    before = accounts.of_session(state, tx.user_id)
    if not before.links.any(((merge, _)) => merge == id) { fail error.not_found() }
    state.check_no_backlog(before.identities[0])
    outcome = splits.split(edit state, edit tx, id)
    own = accounts.of_session(state, tx.user_id)
    asked = outcome.opened.filter(open => {
      open.decision.question is :setting(_) and own.identities.has(open.decision.identity)
    })

    http.json_of(200, OwnPart { account: own.id(state), decisions: asked.map(DecisionView.of) })
  })
}

fn split(staff: Staff, request: Request, id: Text) -> Response {
  room.leave_for_reclaims()
  database.write(request, staff.caller, (state, tx) => {
    check_role(tx, staff_role)
    tx.allow_when_full()
    state.check_no_backlog(error.found(state.links.get(id)).first.identity)
    outcome = splits.split(edit state, edit tx, id)
    http.json_of(200, Parts.of(state, outcome))
  })
}

data Claimant is Json { employer: Label }

// A reclaim is made whole if there's room. Otherwise it only cuts the identity off, so its reply
// has no decisions, and they open as soon as they can.
fn reclaim(staff: Staff, request: Request, id: IdentityId, claimant: Claimant) -> Response {
  employer = claimant.employer
  if not room.fits(staff.caller, (state, tx) => reclaim_whole(edit state, edit tx, id, employer)) {
    return cut_off(staff, request, id, employer)
  }

  database.write(request, staff.caller, (state, tx) => {
    reclaim_whole(edit state, edit tx, id, employer)
  }) catch error.Error { status: 507, .. } {
    cut_off(staff, request, id, employer)
  }
}

fn cut_off(staff: Staff, request: Request, id: IdentityId, employer: Label) -> Response {
  response = database.write(request, staff.caller, (state, tx) => {
    tx.allow_when_full()
    outcome = reclaims.reclaim(edit state, edit tx, id, employer, :by_backlog)
    http.json_of(200, Parts.of(state, outcome))
  })

  room.catch_up(cpu: :total(1s)) catch _ {}  // It's tried again in the background.
  response
}

fn reclaim_whole(edit state: State, edit tx: Tx, id: IdentityId, employer: Label) -> Response {
  tx.allow_when_full()
  state.check_no_backlog(id)
  outcome = reclaims.reclaim(edit state, edit tx, id, employer, :at_once)
  http.json_of(200, Parts.of(state, outcome))
}

// If there's no room, this fails and is started again, at least once a minute.
fn keep_catching_up() {
  while not tasks.is_canceled() {
    room.catch_up()
    _ = tasks.sleep(5s)
  }
}
