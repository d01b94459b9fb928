// Who may call the service. Each route takes exactly one kind of caller.
import error
import server/auth
import server/config
import server/http { SignedIn }
import server/verbs { NoDatabase }
import ./callers { customer_role, front_end_role, staff_role }
import ./sign_ins
import ./state { database }

pub type Tokens { front_ends: config.Tokens, staff: config.Tokens }

pub fn Tokens.from_env() -> Tokens {
  Tokens {
    front_ends: config.tokens_from_env("FRONT_END_TOKENS"),
    staff: config.tokens_from_env("STAFF_TOKENS"),
  }
}

// The prefixes keep two callers apart even if their tokens have the same name.
pub fn Tokens.identify(self, request: http.SignInRequest) -> auth.SignIn<Text> {
  if auth.verify_token(request.bearer(), @front_ends) is some(token) {
    return auth.by_proof_lookup(token, named => :found("front-end:{named.id}", front_end_role))
  }

  if auth.verify_token(request.bearer(), @staff) is some(token) {
    return auth.by_proof_lookup(token, named => :found("staff:{named.id}", staff_role))
  }

  auth.by_hash(request.bearer(), hash => {
    session = sign_ins.find_session(database.state(), hash, Clock.now()) else return :unknown
    :found(session, customer_role)
  })
}

// The sign-in front end, which is trusted to have verified each identity that it reports.
pub check FrontEnd { pub caller: SignedIn<Text> }

pub FrontEnd is verbs.Caller<Text> {
  checks = ["front end"]
  fn admit(take by: SignedIn<Text>, _given: (), edit _tx: NoDatabase) -> FrontEnd {
    if by.role != front_end_role { fail error.forbidden() }
    FrontEnd { caller: by }
  }
}

// Support staff, and the services that grant access or act for employers.
pub check Staff { pub caller: SignedIn<Text> }

pub Staff is verbs.Caller<Text> {
  checks = ["staff"]
  fn admit(take by: SignedIn<Text>, _given: (), edit _tx: NoDatabase) -> Staff {
    if by.role != staff_role { fail error.forbidden() }
    Staff { caller: by }
  }
}

// Someone who has signed in. `caller.id` is their session's id. A split can change which account
// that leads to, so look the account up inside each read or change.
pub check Customer { pub caller: SignedIn<Text> }

pub Customer is verbs.Caller<Text> {
  checks = ["customer"]
  fn admit(take by: SignedIn<Text>, _given: (), edit _tx: NoDatabase) -> Customer {
    if by.role != customer_role { fail error.forbidden() }
    Customer { caller: by }
  }
}
