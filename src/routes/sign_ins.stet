// The front end's route.
import json { Json }
import server/http { Created, Reply, Request, Response }
import server/verbs { Verbs }
import ../access { FrontEnd }
import ../sign_ins { Report }
import ../state { database, IdentityId }

pub fn add_routes(edit router: http.Router<Text>) { router.write("POST /sign-ins", sign_in) }

data SignedIn is Json { identity: IdentityId }

fn sign_in(front_end: FrontEnd, request: Request, report: Report) -> Response {
  database.write(request, front_end.caller, (state, tx) => {
    Created(SignedIn { identity: sign_ins.recognize(edit state, edit tx, report) }).respond()
  })
}
