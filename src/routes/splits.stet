// Undoing a mistaken merge.
import error
import json { Json }
import server/http { Request, Response }
import server/verbs { Verbs }
import ../access { Customer, Staff }
import ../accounts
import ../splits
import ../state { database }
import ../values { AccountId }

pub fn add_routes(edit router: http.Router<Text>) {
  router.write("POST /me/merges/:id/split", split_own)
  router.write("POST /merges/:id/split", split)
}

data OwnPart is Json { account: AccountId }
data Parts is Json { accounts: List<AccountId> }

// The other part may be someone else's, so the customer is only told about their own.
fn split_own(customer: Customer, request: Request, id: Text) -> Response {
  database.write(request, customer.caller, (state, tx) => {
    before = accounts.of_session(state, tx.user_id)
    if not before.links.any(((merge, _)) => merge == id) { fail error.not_found() }
    _ = splits.split(edit state, edit tx, id)
    http.json_of(200, OwnPart { account: accounts.of_session(state, tx.user_id).id(state) })
  })
}

fn split(staff: Staff, request: Request, id: Text) -> Response {
  database.write(request, staff.caller, (state, tx) => {
    tx.allow_when_full()
    outcome = splits.split(edit state, edit tx, id)
    http.json_of(200, Parts { accounts: outcome.parts.map(part => part.id(state)) })
  })
}
