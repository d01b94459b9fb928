// Merging. The caller's own token proves one account, and a token in the body proves the other.
import json { Json }
import sha256
import server/http { Created, Reply, Request, Response }
import server/rate
import server/verbs { Verbs }
import ../access { Customer }
import ../accounts
import ../clashes { Settlement }
import ../events { MembershipClash, SettingClash, Side }
import ../merges
import ../sign_ins
import ../state { database, State }
import ../unless_waiting
import ../values { AccountId }

pub fn add_routes(edit router: http.Router<Text>) {
  router.read("POST /me/merges/preview", preview)
  router.write("POST /me/merges", merge)
}

data MergeRequest is Json { other_token: Text, choices: Map<Text, Side> = Map() }
data Clashes is Json { settings: List<SettingClash>, memberships: List<MembershipClash> }
data MergeView is Json { id: Text, account: AccountId, clashes: Clashes }

fn Clashes.of(settlement: Settlement) -> Clashes {
  Clashes { settings: settlement.settings, memberships: settlement.memberships }
}

// This shows the other account's values, so it takes the same proof as a merge, but doesn't use it
// up.
fn preview(customer: Customer, request: Request, wanted: MergeRequest) -> Clashes {
  now = Clock.now()
  database.read(request, state => {
    pair =
      merges.Pair.of(state, customer.caller.id, session_of(state, wanted.other_token, now), now)
    Clashes.of(clashes.settle(state, pair.mine, pair.other, wanted.choices))
  })
}

fn merge(customer: Customer, request: Request, wanted: MergeRequest) -> Response {
  count_attempt(customer, wanted.other_token)
  database.write(request, customer.caller, (state, tx) => {
    other = session_of(state, wanted.other_token, tx.now)
    made = unless_waiting.merge(edit state, edit tx, other, wanted.choices)
    account = accounts.of_session(state, tx.user_id).id(state)
    Created(MergeView { id: made.id, account, clashes: Clashes.of(made.settlement) }).respond()
  })
}

// A merge puts both values of each clash in the history, which is kept for good.
const attempts = rate.Rate { name: "merges", n: 30, per: 24h }

// Fails with 429 if any identity of either account has been in too many. They all count, since a
// new identity could otherwise sign in for the ones whose settings clash.
fn count_attempt(customer: Customer, other_token: Str) {
  state = database.state()

  // An unknown token merges nothing, and the write says so.
  other = sign_ins.find_session(state, sha256.sha256(other_token), Clock.now()) else return
  identities = accounts.of_session(state, customer.caller.id).identities
    + accounts.of_session(state, other).identities
  for identity in Set.of(identities) { rate.enforce(attempts, Str(identity)) }
}

fn session_of(state: State, token: Str, now: Moment) -> Text {
  sign_ins.find_session(state, sha256.sha256(token), now) else fail merges.no_proof()
}
