// Looking at an account.
import error
import server/http { Request }
import server/verbs { Verbs }
import ../access { Customer, Staff }
import ../accounts
import ../state { database }
import ../values { AccountId, Label }
import ./views { AccountView }

pub fn add_routes(edit router: http.Router<Text>) {
  router.read("GET /me", show_own)
  router.read("GET /accounts/:id", show)
  router.read("GET /accounts", find)
}

fn show_own(customer: Customer, request: Request) -> AccountView {
  database.read(request, state => {
    AccountView.of(state, accounts.of_session(state, customer.caller.id))
  })
}

fn show(_: Staff, request: Request, id: AccountId) -> AccountView {
  database.read(request, state => AccountView.of(state, accounts.with_id(state, id)))
}

data Login is http.Query { issuer: Label, subject: Label }

fn find(_: Staff, request: Request, login: Login) -> AccountView {
  database.read(request, state => {
    (identity, _) =
      error.found(state.identities.find(it => it.login, (login.issuer, login.subject)))
    AccountView.of(state, accounts.of_identity(state, identity))
  })
}
