// Undoing a mistaken merge.
import error
import json { Json }
import server/http { Request, Response }
import server/verbs { Verbs }
import ../access { Customer, Staff }
import ../accounts
import ../callers { check_role, staff_role }
import ../room
import ../state { database }
import ../unless_waiting
import ../values { AccountId }
import ./views { DecisionView, Parts }

pub fn add_routes(edit router: http.Router<Text>) {
  // Splitting the largest account opens thousands of decisions.
  router.with(http.Options { cpu: 2s }, group => {
    group.write("POST /me/merges/:id/split", split_own)
    group.write("POST /merges/:id/split", split)
  })
}

data OwnPart is Json { account: AccountId, decisions: List<DecisionView> }

// The other part may be someone else's, so the customer is only told about their own.
fn split_own(customer: Customer, request: Request, id: Text) -> Response {
  database.write(request, customer.caller, (state, tx) => {
    before = accounts.of_session(state, tx.user_id)
    if not before.links.any(((merge, _)) => merge == id) { fail error.not_found() }
    outcome = unless_waiting.split(edit state, edit tx, id)
    own = accounts.of_session(state, tx.user_id)
    asked = outcome.opened.filter(open => {
      open.decision.question is :setting(_) and own.identities.has(open.decision.identity)
    })

    http.json_of(200, OwnPart { account: own.id(state), decisions: asked.map(DecisionView.of) })
  })
}

fn split(staff: Staff, request: Request, id: Text) -> Response {
  room.write(request, staff, :adds_and_ends_access, (state, tx) => {
    check_role(tx, staff_role)
    outcome = unless_waiting.split(edit state, edit tx, id)
    http.json_of(200, Parts.of(state, outcome))
  })
}
