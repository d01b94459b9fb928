# Linked sign-in identities

An HTTP service that links several sign-in identities to one person, merges duplicate accounts, and
can split them again.

Every membership and setting is stored under the identity that it came through, and a merge is just
a link between two identities. So a split has nothing to move back. It removes the link, and lists
the later changes that need a decision. [NOTES.md](NOTES.md) has the detailed rules.

## Running it

    stet build
    export FRONT_END_TOKENS=web:a-long-random-front-end-token
    export STAFF_TOKENS=sam:a-long-random-staff-token
    tmp/main

Each of those settings is a list of `name:token` pairs, separated by commas. `HOST`, `PORT` and
`DATA` default to 127.0.0.1, 8080 and the folder data/.

In another shell, this merges two accounts, and then has the employer take its identity back:

    call() { curl -s -H "Authorization: Bearer $1" -X "$2" "127.0.0.1:8080$3" ${4:+--json "$4"}; }
    field() { python3 -c "import json, sys; print(json.load(sys.stdin)['$1'])"; }
    web=a-long-random-front-end-token staff=a-long-random-staff-token

    home=$(call $web POST /sign-ins '{"issuer": "mail", "subject": "ann", "employer": null, "addresses": ["ann@mail.example"]}' | field token)
    at_work=$(call $web POST /sign-ins '{"issuer": "sso", "subject": "e17", "employer": "acme", "addresses": ["ann@acme.example"]}')
    work=$(echo "$at_work" | field token) work_id=$(echo "$at_work" | field identity)

    call $staff PUT /identities/$work_id/memberships/acme:payroll '{"role": "member"}'
    call $home POST /me/merges "{\"other_token\": \"$work\"}"
    call $work PUT /me/settings/theme '{"value": "dark"}'
    call $home GET /me              # has the payroll membership and the theme

    call $staff POST /identities/$work_id/reclaim '{"employer": "acme"}'
    call $home GET /me              # has neither
    call $home GET /me/decisions    # offers the theme

## Routes

Bodies are JSON, and callers send a bearer token. A customer's is the `token` of a sign-in. Lists
take `limit` and `from`, and return `items` and `next`, which is the following page's `from`. An
error is `{"error": code, "message": text}`. To retry a write safely, send an `idempotency-key`
header. A repeated sign-in gets 409 instead, since its token is only shown once.

| Caller | Route | What it does |
|-|-|-|
| Front end | `POST /sign-ins` | Reports a verified `{issuer, subject, employer, addresses}`. Returns `{identity, account, token}` |
| Customer | `GET /me` | The account's identities, merges, memberships and settings, each with where it came from |
| | `GET /me/history` | Its changes, merges, clashes, splits and answers, newest first |
| | `PUT`, `DELETE /me/settings/:name` | Sets `{value}`, which is text, or removes it |
| | `GET /me/proposals` | Other identities that may be the customer's |
| | `DELETE /me/proposals/:identity` | Dismisses one |
| | `POST /me/merges` | Merges with the account of `{other_token}`. Optional `choices` maps each clashing setting to `"mine"` or `"other"` |
| | `POST /me/merges/preview` | Takes the same, and only lists the clashes |
| | `POST /me/merges/:id/split` | Undoes a merge, and returns the customer's decisions |
| | `GET /me/decisions`, `POST /me/decisions/:id` | Lists open decisions about settings, and takes an `{answer}` of `"accept"` or `"decline"` |
| | `DELETE /me/session` | Signs out |
| Staff | `GET /accounts/:id`, `GET /accounts?issuer=&subject=` | Any account, as in `GET /me` |
| | `GET /accounts/:id/history` | Its whole history |
| | `PUT`, `DELETE /identities/:id/memberships/:group` | Grants a `{role}` of `viewer`, `member`, `admin` or `owner`, or revokes it |
| | `POST /merges/:id/split` | Undoes a merge, and returns both accounts and every decision |
| | `POST /identities/:id/reclaim` | Takes an identity back for its `{employer}`, and returns the same |
| | `GET /decisions`, `POST /decisions/:id` | Lists and answers open decisions about memberships |
| Anyone | `GET /healthz` | Whether the server is ready |

## What's proved, and what's only checked

The proofs take the storage library's word for what it does. These are proved:

- **No route merges without proof of control.** A new link always uses up a sign-in to each of its
  two identities, both unused and under ten minutes old, and one of them the caller's. Only a chain
  of links puts two identities in one account, so a matching address can't.
- **A split undoes a merge.** A merge adds one link, a split removes just that link, and neither
  changes any stored identity, membership or setting. That the accounts then look exactly as they
  did is only tested.
- **An employer's access leaves with its identity.** A reclaim leaves the identity with no link and
  no session, and changes no stored membership. An identity with no link is in nobody else's
  account. An account's role in each group is the highest that was granted through its own
  identities. Turning that into a reply is only tested.
- No route edits or removes history, or changes an identity's issuer, subject or employer.

These are checked on every change, which isn't saved if it breaks one:

- Only the front end starts a session, and only staff change memberships.
- A stored setting is changed only by whoever is signed in as its identity.
- Each change to a membership, a setting or a link adds to the history of its identities.

The rest is only tested: which value wins a clash, which decisions a split lists, what the history
says, proposals, checking tokens, and what each caller may see. The tests include generated
sequences of changes beside a plain model, races, crashes and disk faults, and the largest account
on the built server.
