// Merging. The caller's own token proves one account, and a token in the body proves the other.
import json { Json }
import sha256
import server/http { Created, Reply, Request, Response }
import server/verbs { Verbs }
import ../access { Customer }
import ../accounts
import ../merges
import ../sign_ins
import ../state { database, State }
import ../values { AccountId }

pub fn add_routes(edit router: http.Router<Text>) { router.write("POST /me/merges", merge) }

data MergeRequest is Json { other_token: Text }
data MergeView is Json { id: Text, account: AccountId }

fn merge(customer: Customer, request: Request, wanted: MergeRequest) -> Response {
  database.write(request, customer.caller, (state, tx) => {
    other = session_of(state, wanted.other_token, tx.now)
    id = merges.merge(edit state, edit tx, other)
    Created(MergeView { id, account: accounts.of_session(state, tx.user_id).id(state) }).respond()
  })
}

fn session_of(state: State, token: Str, now: Moment) -> Text {
  sign_ins.find_session(state, sha256.sha256(token), now) else fail merges.no_proof()
}
