// The links that are proposed to a customer.
import server/http { Request, Response }
import server/verbs { Verbs }
import ../access { Customer }
import ../accounts
import ../proposals { Proposal }
import ../state { database }
import ../values { IdentityId }
import ./views { Listing, Paging }

pub fn add_routes(edit router: http.Router<Text>) {
  router.read("GET /me/proposals", list)
  router.write("DELETE /me/proposals/:identity", dismiss)
}

fn list(customer: Customer, request: Request, paging: Paging) -> Listing<Proposal> {
  database.read(request, state => {
    account = accounts.of_session(state, customer.caller.id)
    page = proposals.page(state, account, paging.from.map(id => IdentityId(id)), paging.limit)
    Listing { items: page.items, next: page.next }
  })
}

fn dismiss(customer: Customer, request: Request, identity: IdentityId) -> Response {
  database.write(request, customer.caller, (state, tx) => {
    account = accounts.of_session(state, tx.user_id)
    proposals.dismiss(edit state, account, identity)
    http.empty(204)
  })
}
