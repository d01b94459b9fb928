# Linked sign-in identities

An HTTP service that links several sign-in identities to one person, merges duplicate accounts, and
can split them again.

Every membership and setting is stored under the identity that it came through, and a merge is just
a link between two identities. So a split has nothing to move back. It removes the link, and lists
the later changes that need a decision. An employer can own a group, which then takes only its
identities, so that reclaiming one is all that offboarding needs. [NOTES.md](NOTES.md) has the
detailed rules.

## Running it

    stet build
    export FRONT_END_TOKENS=web:a-long-random-front-end-token
    export STAFF_TOKENS=sam:a-long-random-staff-token
    tmp/main

Each of those settings is a list of `name:token` pairs, separated by commas. `HOST`, `PORT` and
`DATA` default to 127.0.0.1, 8080 and the folder data/.

In another shell, this merges two accounts, and then has the employer take its identity back:

    call() { curl -s -H "Authorization: Bearer $1" -X "$2" "127.0.0.1:8080$3" ${4:+--json "$4"}; }
    field() { python3 -c "import json, sys; print(json.load(sys.stdin)['$1'])"; }
    web=a-long-random-front-end-token staff=a-long-random-staff-token

    home=$(call $web POST /sign-ins '{"issuer": "mail", "subject": "ann", "employer": null, "addresses": ["ann@mail.example"]}' | field token)
    at_work=$(call $web POST /sign-ins '{"issuer": "sso", "subject": "e17", "employer": "acme", "addresses": ["ann@acme.example"]}')
    work=$(echo "$at_work" | field token) work_id=$(echo "$at_work" | field identity)

    call $staff PUT /identities/$work_id/memberships/acme:payroll '{"role": "member"}'
    call $home POST /me/merges "{\"other_token\": \"$work\"}"
    call $work PUT /me/settings/theme '{"value": "dark"}'
    call $home GET /me              # has the payroll membership and the theme

    call $staff POST /identities/$work_id/reclaim '{"employer": "acme"}'
    call $home GET /me              # has neither
    call $home GET /me/decisions    # offers the theme

## Routes

Bodies are JSON, and callers send a bearer token. A customer's is the `token` of a sign-in. Lists
take `limit` and `from`, and return `items` and `next`, which is the following page's `from`. An
error is `{"error": code, "message": text}`. To retry a write safely, send an `idempotency-key`
header. A repeated sign-in gets 409 instead, since its token is only shown once. So does a
repeated settling, merge, split or reclaim whose reply was over 1 MiB. For settling, that's a little
over 10,000 moves.

| Caller | Route | What it does |
|-|-|-|
| Front end | `POST /sign-ins` | Reports a verified `{issuer, subject, employer, addresses}`. Returns `{identity, account, token}` |
| Customer | `GET /me` | The account's identities, merges, memberships and settings, each with where it came from |
| | `GET /me/history` | Its changes, merges, clashes, splits and answers, newest first |
| | `PUT`, `DELETE /me/settings/:name` | Sets `{value}`, which is text, or removes it |
| | `GET /me/proposals` | Other identities that may be the customer's |
| | `DELETE /me/proposals/:identity` | Dismisses one |
| | `POST /me/merges` | Merges with the account of `{other_token}`. Optional `choices` maps each clashing setting to `"mine"` or `"other"` |
| | `POST /me/merges/preview` | Takes the same, and only lists the clashes |
| | `POST /me/merges/:id/split` | Undoes a merge, and returns the customer's decisions |
| | `GET /me/decisions`, `POST /me/decisions/:id` | Lists open decisions about settings, and takes an `{answer}` of `"accept"` or `"decline"` |
| | `DELETE /me/session` | Signs out |
| Staff | `GET /accounts/:id`, `GET /accounts?issuer=&subject=` | Any account, as in `GET /me` |
| | `GET /accounts/:id/history` | Its whole history |
| | `PUT`, `DELETE /identities/:id/memberships/:group` | Grants a `{role}` of `viewer`, `member`, `admin` or `owner`, or revokes it |
| | `POST /identities/:id/memberships/:group/move` | Moves that grant `{to}` another identity in the same account, which ends with the higher of its own role and the moved one |
| | `POST /merges/:id/split` | Undoes a merge, and returns both accounts and every decision |
| | `POST /identities/:id/reclaim` | Takes an identity back for its `{employer}`, and returns the same. It works even [when the store is full](#when-the-store-is-full) |
| | `GET /decisions`, `POST /decisions/:id` | Lists and answers open decisions about memberships. A `membership` question asks whether to move a `role`, and a `moved_membership` is only a notice |
| | `PUT /groups/:group/owner` | Makes `{employer}` the owner. With `settle: true`, it moves or revokes the group's personal grants. Returns `{moved, revoked}` |
| | `POST /groups/:group/owner/preview` | Takes `{employer}`, and only says what settling would do |
| | `GET`, `DELETE /groups/:group/owner` | Shows the owner, or removes it |
| | `GET /groups/:group/members` | Lists any group's grants, each with its identity and account |
| | `GET /groups?employer=` | Lists the groups that an employer owns |
| | `GET /identities?employer=` | Lists its identities, each with its count of grants and its latest reclaim |
| Anyone | `GET /healthz` | Whether the server is ready |

A move gets 204, or 404 if either identity is unknown or the first has no grant in that group.
Otherwise a refusal changes nothing, and is a 409 with the first of these codes that applies:

1. `same_identity`: `to` is the first identity.
2. `other_account`: `to` isn't in its account.
3. `too_many_memberships`: the move would take `to` past its limit.
4. `not_owners_identity`: the group has an owner, and `to` isn't one of its identities.
5. `employers_identity`: the first identity is an employer's, and `to` doesn't already have as high
   a role. The account would keep that role after a reclaim.

## When the store is full

All the data is kept in memory, whose limit is `STET_MEMORY`, or else the machine's. Customers' writes
and sign-ins get 507 once 75% of that is in use. Staff's get it from 77%, or sooner if they're large.
That includes splits, but not reclaims, revoking a grant or removing an owner.

A reclaim takes effect however full customers and staff have made the store, for any account within
the limits. If there's too little room to do all of it, it still ends the identity's sessions, undoes
its merges and gets 200, but its reply lists no `decisions`. Those open once there's room: at a
restart with more memory, or otherwise within a minute. The identity's own open decisions are handed
over then too. Until that's done, it can't sign in, and the identities that were in its account can't
change a setting, answer a decision, merge or split. Those requests get 507. Another reclaim still works.

These limits remain:

- A reclaim has to be saved, so it fails on a disk that takes no writes.
- Reclaims have the memory up to 80% to themselves, and can get 507 past that. With `200M`, it took
  about 6,000 small ones to use that up. Restarting with a lower limit can use it up too.
- A very large one can also be stopped if other requests take its memory just as it's being saved.
  Sending it again is safe.
- A full store has little memory for reads, so the view of a very large account can get 503.

## What's proved, and what's only tested

The numbers are those of the rules in [NOTES.md](NOTES.md). What's said of every route ("No route…")
is proved, and is also checked on each change, which isn't saved if it breaks the rule. The gaps that
several rules share come after the list.

1. **No route merges without proof of control.**
   - A merge uses up a sign-in to each of its two identities. Both are unused and under ten minutes
     old, and one is the caller's. Only the front end starts a session, and none is renewed.
   - An account is exactly the identities that a chain of merges joins.
   - Within the limits, two such sign-ins to different accounts do get a merge, if no choices are
     sent. Two to the same account never do.
   - Only tested: that a sign-in finds its identity by issuer and subject, and never by an address.
2. **A split undoes a merge.** Any merge can be split. If nothing comes between the two, every
   account has exactly the id, identities, merges, memberships and settings that `GET /me` showed
   before (src/round_trip.stet). That nobody is then asked anything is only tested.
3. **An employer's access leaves with its identity.**
   - An account's role in each group is the highest that was granted through its own identities.
   - A reclaim leaves the identity with no link, session or address and, if it had room, no open
     decision. It changes no stored membership or setting. Other identities, their sessions and
     decisions, and the merges between them stand. No route marks an identity as reclaimed except for
     staff, leaves it a link or a session in doing so, or erases that mark.
   - No route takes a membership off an employer's identity in a change that grants one. Accepting a
     staff decision moves just the membership in question, and only off a personal identity. A move
     off an employer's identity changes no other grant.
   - Straight after a reclaim that had room, the identity's next holder sees no other identity, no
     decision, and only the memberships and settings that are stored under it (src/next_holder.stet).
     Those include values that the customer set while signed in with it, and grants that staff moved
     to it.
   - No customer sees an identity's history from before its last reclaim, or a value that an accepted
     decision copied to it before then.
   - Only tested: that no other reply, such as a proposal or a refusal, tells the next holder more
     than NOTES.md allows.
4. **A split erases no stored membership or setting, and offers back later changes to settings.**
   - An account's settings are exactly those stored under its identities, less what a reclaim
     withholds. The value in use is the one most recently written, or kept by a merge, that no
     removal hides. A setting is missing only if all its values are hidden.
   - If the value in use was written since the merge that a split or a reclaim undoes, each side that
     loses it is offered it, except a reclaimed identity. A side that gets back a setting which was
     missing is offered its removal. A change that's no longer in use isn't offered.
   - New questions about settings go only to the identities that made that merge. A merge or a split
     leaves each open decision as it was.
   - Only tested: that setting a value, removing one or accepting an offer takes effect; the questions
     about memberships and reopened clashes; which of several removals an offer names; whom a
     membership may move to; who inherits a reclaimed identity's decisions; and that an answer closes
     no other decision.
5. **Everything has a source.**
   - Each grant and value in an account's view is a stored one, and names the identity that it's
     stored under. The view leaves out no grant, and no value of a setting that the account has.
   - No route changes a membership, a setting or a link without adding to its identities' history,
     edits or removes history, or changes an identity's issuer, subject or employer.
   - A merge reports as clashes exactly the settings and the roles that differ between its two
     accounts. It keeps the caller's value, unless they chose the other or had none.
   - The history says what each grant and revocation changed, and has each clash that a merge reports.
   - Only tested: that the value which a merge keeps is then in use, what the history's other entries
     say, and that a grant or an entry says rightly who made it and when.
6. **Outsiders can't change an account.** No route changes a membership except for staff, changes a
   stored setting except for whoever is signed in as its identity, or undoes a merge except for
   staff or the account itself. A customer can answer only their own account's decisions, and an
   account's lists of history and decisions have only its own.
7. **Only an employer's identities are in its groups.** That's true before any group has an owner,
   and every route keeps it true. No route adds or removes an owner except for staff, or replaces one.
8. **A new owner raises no role.** Straight afterward, no account has a higher role in that group,
   and each has the same in every other (src/new_owner.stet). No other group's grants, owner or
   decisions change.
   - The reply lists every personal grant and no other, as a preview at that moment would. Each is
     moved to its account's oldest identity of that employer, or revoked if there's none. Without
     `settle`, no grant is moved or revoked.
   - A receiver ends with the highest of its own role and those moved to it. The group's open
     decisions are closed, except notices, and naming the present owner again changes nothing.
   - The preview of an unowned group isn't refused if no other employer is in it, and none of this
     one's identities is at its limit of memberships.
   - Only tested: which refusal is given, the order of the reply, what settling writes in the history,
     and that settling succeeds when its preview does. A very large group is an exception: 130,000
     moves have worked, but 160,000 got 413 and changed nothing.
9. **A move changes no account's roles.** Straight afterward, every account has the role that it had
   in every group (src/same_roles.stet). In a later split or reclaim, the grant goes with its receiver.
   - The first identity loses its grant. The receiver's is left as it was if it has as high a role,
     and otherwise has the moved one. Nothing else that's stored changes, except the history.
   - A move by staff succeeds exactly when none of the refusals above applies, and a refused one
     changes nothing.
   - Only tested: which refusal is given, what a move writes in the history, and what it means for
     decisions and later splits.
10. **A full store doesn't stop a reclaim.** One that has no room for its decisions still cuts its
    identity off as rule 3 says. What's done later changes no membership, setting, merge, session or
    identity, and erases no history.
    - Checked on each change, but not proved: until then, nobody signs in as that identity, its
      account's settings stay as they are, and only another reclaim changes its merges.
    - Only tested: that it fits in a full store, and that it ends with the decisions, proposals and
      history of one that had room. What rule 4 says of a reclaim is proved only for one that had room.
11. **Staff hear of each grant that crossed a split, and hand over only the role that they're shown.**
    - For each grant that the history says a move or settling took from one side to the other since the
      merge, the split's decisions have a notice of it, or a question about the receiver's grant.
    - Either answer closes a notice and changes no grant. No customer's list has a notice, or the
      answer to one.
    - If accepting a question succeeds, the grant had the role that it shows, the receiver has that
      role, and no other grant changes.
    - Only tested: reading a move from an entry of the history, that there's one notice for each time
      and no others, that nothing but an answer closes one, that a new question shows its
      grant's role, the role that an older one is given, and that accepting succeeds when it should.
12. **A removal hides only what its account had.** It hides exactly the values that were last written,
    or kept by a merge, before it was made, and whose identities were joined to it then by merges that
    still stand.

The proofs stop at these points:

- **Who is calling.** They start from the caller's role and session. Checking tokens is only tested.
  So is keeping customers out of staff's routes, apart from the changes that are named above.
- **What came first.** "Before", "since", "oldest" and "most recently" go by the ids that things are
  stamped with. That each setting, merge and reclaim is stamped in the order that it happened is only
  tested. Hiding the past from a next holder, and offering back a later change, both rest on that.
- **What's sent.** Apart from what's said of every route, they're about the functions that routes
  call. That a route passes the right account and turns the answer into JSON is only tested. So is
  that a list, such as a customer's decisions or history, leaves nothing out.
- **Failures.** Where a request is said to succeed, a panic, a full store or the server's limits on
  time and memory can still end it unsaved.
- **What they assume.** They take the storage library's word for what it does. That a reclaimed
  identity has no open decision supposes that none is linked to itself, which no route can save.

Proposals, staff's lists of groups, members and identities, and the limits are only tested, apart
from the limits on a merge's identities and open decisions, and on a move. The tests include:

- generated sequences of changes beside a plain model, which also predicts every entry of the history
- scenes that are played with two different secrets, to compare all that a next holder and a
  stranger are sent
- races, crashes, disk faults and generated requests
- the largest account, a group of 10,000 grants, and reclaims in a full store, on the built server.
  slow/most_removals.py has one more of those, which takes too long for `stet test --scripts`
