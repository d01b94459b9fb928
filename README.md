# Linked sign-in identities

People often sign up twice, once through work and once with a personal address. This HTTP service
merges their two accounts into one, and can take them apart again if the merge was a mistake or they
leave the job.

An *identity* is one way to sign in, and an *account* is the identities that have been merged. A
customer merges two accounts by signing in to both, so a matching address only gets them a
*proposal*. Each setting, and each role in a group, is stored under the identity that it came through.
So a *split* has nothing to move back. It undoes the merge, and opens a *decision* for each later
change that someone should look at.

An employer can *reclaim* one of its identities, and the access that came through it leaves with it.
An employer can also own a group, which then takes only its identities, so that a reclaim is all that
offboarding needs. [NOTES.md](NOTES.md) has the detailed rules.

## Running it

The service has three kinds of caller. Your sign-in front end reports the identities that it has
verified, customers manage their own accounts, and staff grant roles and act for employers. Build the
server, which takes a few minutes the first time, and start it with a token for the front end and one
for staff:

    stet build
    export FRONT_END_TOKENS=web:a-long-random-front-end-token
    export STAFF_TOKENS=sam:a-long-random-staff-token
    tmp/main

Each of those settings is a list of `name:token` pairs, separated by commas. `HOST`, `PORT` and
`DATA` default to 127.0.0.1, 8080 and the folder data/.

Now run this in bash, in another terminal. It needs curl and Python. Ann merges her personal and work
accounts, and then her employer takes its identity back.

    call() {
      curl -s -X "$2" "127.0.0.1:8080$3" -H "Authorization: Bearer $1" \
        -H "Content-Type: application/json" ${4:+-d "$4"}
    }
    show() { python3 -c "import json, sys; it = json.load(sys.stdin); print($1)"; }
    web=a-long-random-front-end-token staff=a-long-random-staff-token

    # The front end reports her two sign-ins, and gets a customer's token for each.
    at_home=$(call $web POST /sign-ins '{"issuer": "mail", "subject": "ann", "employer": null, "addresses": []}')
    at_work=$(call $web POST /sign-ins '{"issuer": "sso", "subject": "e17", "employer": "acme", "addresses": []}')
    home=$(echo "$at_home" | show 'it["token"]')
    work=$(echo "$at_work" | show 'it["token"]')
    work_id=$(echo "$at_work" | show 'it["identity"]')

    # Staff put her work identity in a group. She merges her accounts, and sets a theme at work.
    call $staff PUT /identities/$work_id/memberships/payroll '{"role": "member"}'
    call $home POST /me/merges "{\"other_token\": \"$work\"}" > /dev/null
    call $work PUT /me/settings/theme '{"value": "dark"}'
    call $home GET /me | show 'list(it["memberships"]), list(it["settings"])'

    # She leaves. Both go with the work identity, and she's asked whether she wants the theme.
    call $staff POST /identities/$work_id/reclaim '{"employer": "acme"}' > /dev/null
    call $home GET /me | show 'list(it["memberships"]), list(it["settings"])'
    call $home GET /me/decisions | show 'it["items"][0]["question"]["offered"]'

It prints:

    ['payroll'] ['theme']
    [] []
    dark

## Routes

Bodies are JSON, and callers send a bearer token. A customer's is the `token` of a sign-in. A merge
takes two of those, which have to be under ten minutes old, and each can prove only one merge. Lists
take `limit` and `from`, and return `items` and `next`, which is the following page's `from`. An
error is `{"error": code, "message": text}`.

To retry a write safely, send an `idempotency-key` header. A repeated sign-in gets 409 instead of the
first reply, since its token is only shown once. So does a repeated settling, merge, split or reclaim
whose reply was over 1 MiB, though nothing is done twice.

| Caller | Route | What it does |
|-|-|-|
| Front end | `POST /sign-ins` | Reports a verified `{issuer, subject, employer, addresses}`. Returns `{identity, account, token}` |
| Customer | `GET /me` | The account's identities, merges, memberships and settings, each with where it came from |
| | `GET /me/history` | Its changes, merges, clashes, splits and answers, newest first |
| | `PUT`, `DELETE /me/settings/:name` | Sets `{value}`, which is text, or removes it |
| | `GET /me/proposals` | Other identities that may be the customer's |
| | `DELETE /me/proposals/:identity` | Dismisses one |
| | `POST /me/merges` | Merges with the account of `{other_token}`. Optional `choices` maps each clashing setting to `"mine"` or `"other"` |
| | `POST /me/merges/preview` | Takes the same, and only lists the clashes |
| | `POST /me/merges/:id/split` | Undoes a merge, and returns the customer's decisions |
| | `GET /me/decisions`, `POST /me/decisions/:id` | Lists open decisions about settings, and takes an `{answer}` of `"accept"` or `"decline"` |
| | `DELETE /me/session` | Signs out |
| Staff | `GET /accounts/:id`, `GET /accounts?issuer=&subject=` | Any account, as in `GET /me` |
| | `GET /accounts/:id/history` | Its whole history |
| | `PUT`, `DELETE /identities/:id/memberships/:group` | Grants a `{role}` of `viewer`, `member`, `admin` or `owner`, or revokes it |
| | `POST /identities/:id/memberships/:group/move` | Moves that grant `{to}` another identity in the same account, which ends with the higher of its own role and the moved one |
| | `POST /merges/:id/split` | Undoes a merge, and returns both accounts and every decision |
| | `POST /identities/:id/reclaim` | Takes an identity back for its `{employer}`, and returns the same. It works even [when the store is full](#when-the-store-is-full) |
| | `GET /decisions`, `POST /decisions/:id` | Lists and answers open decisions about memberships. A `membership` question asks whether to move a `role`, and a `moved_membership` is only a notice |
| | `PUT /groups/:group/owner` | Makes `{employer}` the owner. With `settle: true`, it *settles* the group, which moves or revokes its personal grants. Returns `{moved, revoked}` |
| | `POST /groups/:group/owner/preview` | Takes `{employer}`, and only says what settling would do |
| | `GET`, `DELETE /groups/:group/owner` | Shows the owner, or removes it |
| | `GET /groups/:group/members` | Lists any group's grants, each with its identity and account |
| | `GET /groups?employer=` | Lists the groups that an employer owns |
| | `GET /identities?employer=` | Lists its identities, each with its count of grants and its latest reclaim |
| Anyone | `GET /healthz` | Whether the server is ready |

A move gets 204, or 404 if either identity is unknown or the first has no grant in that group.
Otherwise a refusal changes nothing, and is a 409 with the first of these codes that applies:

1. `same_identity`: `to` is the first identity.
2. `other_account`: `to` isn't in its account.
3. `too_many_memberships`: the move would take `to` past its limit.
4. `not_owners_identity`: the group has an owner, and `to` isn't one of its identities.
5. `employers_identity`: the first identity is an employer's, and `to` doesn't already have as high
   a role, even if it's the same employer's. The account would keep that role after a reclaim.

A group has no limit on its size, but it's settled in one change, while other writes wait. 130,000
moves have worked, in 10 seconds. With 160,000, the preview worked, but settling got 413 and changed
nothing.

## When the store is full

All the data is kept in memory, whose limit is `STET_MEMORY`, or else the machine's. Sign-ins and
customers' writes, including their splits, get 507 once 75% of that is in use. Staff's writes get it
from 77%, or sooner if they're large. That includes splits, but not reclaims, revoking a grant or
removing an owner. History is never erased, so only more memory helps, and a few customers can fill a
small store: about 60 identities filled `200M` within their daily limits.

A reclaim takes effect however full customers and staff have made the store, for any account within
the limits. If there's too little room to do all of it, it still ends the identity's sessions, undoes
its merges and gets 200, but its reply lists no `decisions`. Those open once there's room: at a
restart with more memory, or otherwise within a minute. The identity's own open decisions are handed
over then too. Until that's done, it can't sign in, and the identities that were in its account can't
change a setting, answer a decision, merge or split. Those requests get 507. Another reclaim still works.

These limits remain:

- A reclaim has to be saved, so it fails on a disk that takes no writes.
- Reclaims have the memory up to 80% to themselves, and can get 507 past that. With `200M`, it took
  about 6,000 small ones to use that up. Restarting with a lower limit can use it up too.
- A very large one can also be stopped if other requests take its memory just as it's being saved.
  Sending it again is safe.
- A full store has little memory for reads, so the view of a very large account can get 503.

## What's proved, and what's only tested

`stet prove` shows that these hold for every input:

- **Merging.** Every merge uses up a new sign-in to each account. It reports and records exactly the
  settings and roles that clash.
- **Splitting.** A split erases no stored membership or setting, and one straight after a merge leaves
  every account as it was. Staff hear of each move between the two sides that the history shows.
- **Settings.** An account uses the value that was last written, or kept by a merge, unless a removal
  hides it. A removal hides only what its account had at the time.
- **Offers.** If a split takes away a value that was set while merged and was in use, the side that
  loses it is offered it. If a split brings back a removed setting, that side is offered the removal.
  An offer names whose value it is, or who made the latest removal that reached the value.
- **Reclaiming.** A reclaim leaves the identity with no merge, session or address, and an account has
  only the roles that were granted to its own identities. If the reclaim had room, the customer gets
  the same offers as in a split, and straight afterward the identity's account shows its next holder
  no other identity, no decision and no earlier history.
- **Groups.** Only an employer's identities are in a group that it owns. Naming an owner raises no
  account's role, a move changes none, and accepting a staff decision gives only the role it shows.
- **Who changes what.** Only staff change memberships and owners. A setting is changed only by whoever
  is signed in as its identity, and only staff or the account itself undo a merge. Each
  change to a membership, a setting or a merge adds to the history, which is never edited.

The proofs trust the storage library, and don't rule out a request failing for lack of memory or time.
That an account waits for a reclaim that had no room isn't proved, but is checked on each change.

Everything else is only tested. That includes:

- Tokens are checked, customers are kept out of staff's other routes, and a sign-in never finds its
  identity by an address.
- Each route hands the right account to the proved code, and sends all of its answer.
- Ids are given out in order, which the proofs rely on for "last", "latest" and "earlier".
- Changing a setting, accepting an offer or choosing between clashing values takes effect.
- The right clashes are reopened, staff are asked about the right memberships, and each refusal has
  the right code.
- No other reply, such as a proposal, gives a next holder more than it should.
- A reclaim fits in a full store, and ends as it would have with room.
- Proposals, staff's lists, most limits and most of what the history says are right.

`stet test --scripts` runs the tests. They compare generated changes with a plain model, and try races,
crashes, disk faults, the largest accounts and a full store. slow/most_removals.py is run by hand.
