// Who may call the service. Each route takes exactly one kind of caller.
import error
import server/auth
import server/config
import server/http { SignedIn }
import server/verbs

const front_end_role = 1

pub type Tokens { front_ends: config.Tokens }

pub fn Tokens.from_env() -> Tokens {
  Tokens { front_ends: config.tokens_from_env("FRONT_END_TOKENS") }
}

pub fn Tokens.identify(self, request: http.SignInRequest) -> auth.SignIn<Text> {
  auth.by_proof(auth.verify_token(request.bearer(), @front_ends), front_end_role)
}

// The sign-in front end, which is trusted to have verified each identity that it reports.
pub check FrontEnd { pub caller: SignedIn<Text> }

pub FrontEnd is verbs.Caller<Text> {
  checks = ["front end"]
  fn admit(take by: SignedIn<Text>, _given: (), edit _tx: verbs.NoDatabase) -> FrontEnd {
    if by.role != front_end_role { fail error.forbidden() }
    FrontEnd { caller: by }
  }
}
