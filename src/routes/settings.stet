// A customer's changes to their settings.
import json { Json }
import server/http { Request, Response }
import server/rate
import server/verbs { Verbs }
import ../access { Customer }
import ../state { database }
import ../unless_waiting
import ../values { Name, Value }

pub fn add_routes(edit router: http.Router<Text>) {
  router.write("PUT /me/settings/:name", set)
  router.write("DELETE /me/settings/:name", remove)
}

// History is kept for good, so this limits how fast one identity can fill the store.
const changes = rate.Rate { name: "setting changes", n: 1000, per: 24h }

data NewValue is Json { value: Value }

fn set(customer: Customer, request: Request, name: Name, new: NewValue) -> Response {
  change(customer, request, name, new.value)
}

fn remove(customer: Customer, request: Request, name: Name) -> Response {
  change(customer, request, name, none)
}

fn change(customer: Customer, request: Request, name: Name, value: Value?) -> Response {
  rate.enforce(changes, Str(database.state().session(customer.caller.id).identity))
  database.write(request, customer.caller, (state, tx) => {
    unless_waiting.change_setting(edit state, edit tx, name, value)
    http.empty(204)
  })
}
