// An account's history, newest first.
import json { Json }
import server/http { Request }
import server/store { Page }
import server/verbs { Verbs }
import ../access { Customer, Staff }
import ../accounts
import ../events { What }
import ../history { Entry }
import ../state { database }
import ../values { AccountId, IdentityId }
import ./views { Listing, Paging }

pub fn add_routes(edit router: http.Router<Text>) {
  router.read("GET /me/history", list_own)
  router.read("GET /accounts/:id/history", list)
}

data EntryView is Json { id: Text, identity: IdentityId, at: Moment, by: Text, what: What }

fn listing(page: Page<Entry>) -> Listing<EntryView> {
  items = page.items.map(entry => {
    event = entry.event
    EntryView {
      id: entry.id,
      identity: entry.identity,
      at: event.at,
      by: event.by,
      what: event.what,
    }
  })

  Listing { items, next: page.next }
}

fn list_own(customer: Customer, request: Request, paging: Paging) -> Listing<EntryView> {
  database.read(request, state => {
    account = accounts.of_session(state, customer.caller.id)
    listing(history.page(state, account, :customer, paging.from, paging.limit))
  })
}

fn list(_: Staff, request: Request, id: AccountId, paging: Paging) -> Listing<EntryView> {
  database.read(request, state => {
    listing(history.page(state, accounts.with_id(state, id), :staff, paging.from, paging.limit))
  })
}
