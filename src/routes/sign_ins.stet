// Signing in and out.
import json { Json }
import server/auth
import server/http { Created, Reply, Request, Response }
import server/verbs { Verbs }
import ../access { Customer, FrontEnd }
import ../accounts
import ../sign_ins { Report }
import ../state { database }
import ../unless_waiting
import ../values { AccountId, IdentityId }

pub fn add_routes(edit router: http.Router<Text>) {
  router.write("POST /sign-ins", sign_in)
  router.write("DELETE /me/session", sign_out)
}

data SignedIn is Json { identity: IdentityId, account: AccountId }

fn sign_in(front_end: FrontEnd, request: Request, report: Report) -> Response {
  token = auth.new_token()
  response = database.write(request, front_end.caller, (state, tx) => {
    identity = sign_ins.recognize(edit state, edit tx, report)
    _ = unless_waiting.start_session(edit state, edit tx, identity, token.hash)
    Created(SignedIn { identity, account: accounts.of_identity(state, identity).id(state) })
      .respond()
  })

  response.with_token("token", token)
}

fn sign_out(customer: Customer, request: Request) -> Response {
  database.write(request, customer.caller, (state, tx) => {
    state.sessions.remove(tx.user_id)
    http.empty(204)
  })
}
