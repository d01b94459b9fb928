// Listing and answering the decisions that splits have left.
import json { Json }
import server/http { Request, Response }
import server/verbs { Verbs }
import ../access { Customer, Staff }
import ../accounts
import ../decisions { Open }
import ../decisions/answers
import ../events { Answer }
import ../room
import ../state { database }
import ../unless_waiting
import ./views { DecisionView, Listing, Paging }

pub fn add_routes(edit router: http.Router<Text>) {
  router.read("GET /me/decisions", list_own)
  router.write("POST /me/decisions/:id", answer_own)
  router.read("GET /decisions", list)
  router.write("POST /decisions/:id", answer)
}

fn list_own(customer: Customer, request: Request, paging: Paging) -> Listing<DecisionView> {
  database.read(request, state => {
    account = accounts.of_session(state, customer.caller.id)
    page = decisions.page(state, account, paging.from, paging.limit)
    Listing { items: page.items.map(DecisionView.of), next: page.next }
  })
}

fn list(_: Staff, request: Request, paging: Paging) -> Listing<DecisionView> {
  database.read(request, state => {
    rows = state.decisions.all_by(it => it.for_staff)
    page = rows.page(paging.from else "", paging.limit, (id, decision) => {
      some(DecisionView.of(Open { id, decision }))
    })

    Listing { items: page.items, next: page.next }
  })
}

data Given is Json { answer: Answer }

fn answer_own(customer: Customer, request: Request, id: Text, given: Given) -> Response {
  database.write(request, customer.caller, (state, tx) => {
    unless_waiting.answer_as_customer(edit state, edit tx, id, given.answer)
    http.empty(204)
  })
}

fn answer(staff: Staff, request: Request, id: Text, given: Given) -> Response {
  room.write(request, staff, :adds, (state, tx) => {
    answers.answer_as_staff(edit state, edit tx, id, given.answer)
    http.empty(204)
  })
}
