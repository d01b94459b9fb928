# Reviews

## 2027-01-07, after moves were added

**No bug found.** All of this was tried on the built server:

- 900 random scenes of 90 steps, with six identities each. They mixed settings, merges, splits,
  reclaims, grants, moves, owners and answers. Each step's values, grants, refusals and questions
  were checked, as was what a next holder sees, and that small pages add up to the whole list.
- Odd names, values, employers, cursors and JSON, each kind of caller on others' routes, and repeats.
- Two moves, a split, a reclaim, a merge and a setting at once, 150 times. A `kill -9` during moves
  lost none that had been acknowledged.
- The largest account, with 8,910 removals as well. Its view, split, merge and reclaim each took
  0.1 s or less. Also a full store, and groups of up to 200,000 grants.

### For the owner to decide

Each of these was seen, and could hurt a user. NOTES.md allows 1 to 5, and foresees the full store
in 6.

1. **A grant that changes hands during a mistaken merge can stay with the stranger, unasked.** Ann
   is an admin of `chess`, and is merged with Bo by mistake. Staff move her grant to Bo's identity,
   and then split them. If Bo was a viewer, he's now an admin, Ann has nothing, and no decision is
   opened. She also loses it unasked if Bo was already an owner, or if settling moved it to Bo's work
   identity. Should a split at least list such grants?
2. **A next holder gets some of what was personal.** Ann sets `phone` while signed in at work, and
   staff move her `chess` grant to that identity. After a reclaim, whoever signs in with it has both,
   and nobody is asked about `chess`. They're also shown the id and issuer of her personal identity,
   if it still has the work address. Should a reclaim withhold these?
3. **A stranger keeps the clashing values.** After a mistaken merge is split, Bo's history still has
   Ann's value of each setting that clashed, and nothing can erase it.
4. **A change can be lost with no question, despite rule 4.** Ann sets `theme` at work while merged,
   and a later merge keeps a third identity's value. The work identity is reclaimed, and the later
   merge is split. She has no `theme`, and no decision. Her value is only in the clash's history.
5. **A reclaim asks nothing about memberships.** Two personal identities are joined only through a
   work one, and `club` is granted through the first. After the reclaim the second has lost it, with
   no decision for staff. A split of a mistaken merge would have opened one.
6. **A few customers can fill the store, which then stops sign-ins and customers' splits.** With
   `STET_MEMORY=200M`, about 60 identities did it within their daily limit on settings. Both then got
   507, while staff's splits and reclaims still worked. History is never erased, so only more memory
   helps. NOTES.md says "No quota refuses a split": should a customer's get through here too?
7. **A very large group can be previewed, but not settled.** With 160,000 personal grants to move,
   the preview gets 200, but settling gets 413 `over_memory` and saves nothing. 130,000 work, in
   10 s, during which other writes wait. NOTES.md has no limit on a group's size. Should it?
8. **Repeating a large merge, split or reclaim doesn't return its reply.** Past 1 MiB, a repeat with
   the same `idempotency-key` gets 409 `already_done`. Nothing is done twice, and README.md now says
   so. The reply to a reclaim from ten identities with 100 long settings each is 8 MB.
9. **`.` and `..` can't name a group or a setting,** though NOTES.md allows them. They get 400.

The open question in NOTES.md stands too: a move between two identities of the same employer gets
409 `employers_identity` if it would raise the receiver's role.

## 2027-01-07, a second look

**One small bug found,** in proposals. This looked where the review above didn't, on the built server:

- Proposals after dismissals, splits and reclaims, and their pages when addresses repeat.
- Upgrades: 50 random stores that two earlier builds wrote (92a1bda and b9f223c), compared before and
  after, and then used and restarted. Only copies on reclaimed identities changed, as rule 3 wants.
- Whether a customer can make a reclaim too large. One with 8,100 decisions of 1,000 bytes took
  0.25 s, and one after 600,000 dismissals 1.2 s. But see 11 for when memory is short.
- 600,000 identities that each set a value and merged. None met a daily limit early.
- Two answers to one decision racing a new owner, and six first sign-ins at once, 100 times each.
- Data files cut short, changed or missing, and a second server on them. It either refused to start
  or still had the last write, a reclaim. README.md's example works as it's written.

### Bugs

1. **After a reclaim, two accounts can be proposed in only one direction.** No data or access is lost.
   - **Input:** `home`, `old` and `social` are personal identities, and `work` is Acme's. Merge `home`
     with `old`. Merge `home` with `social`, and split that as a mistake. Merge `work` with `home`, and
     then `work` with `social`. Reclaim `work`, and call `GET /me/proposals` as `home` and as `social`.
   - **Right answer:** each is proposed the other. NOTES.md says that two personal accounts that were
     joined only through the reclaimed identity "are proposed to each other again", and that's what
     happens without `old`. If its rule that a mistake "isn't proposed again" is meant to win, then
     neither should be proposed, with or without `old`.
   - **What it did:** `home` got an empty list, and `social` was proposed `home`, as
     `separated_by_reclaim`. That fits neither rule. The same happens if `home` dismisses a proposal
     of `social` in place of the mistaken merge and its split.

### For the owner to decide

Each of these was seen, and NOTES.md or README.md allows it. The numbers go on from those above.

10. **Accepting a staff decision moves the role that the grant has now, and the decision shows none.**
    Ann's `old` has long been an owner of `chess`. While she's merged with Bo by mistake, her `new` is
    made a viewer, so the split asks staff about that. Staff then move `old`'s grant to `new`, and
    accept the decision. Bo is now an owner, and Ann has nothing. Should a changed role make a decision
    `out_of_date`?
11. **A full store can refuse a reclaim, so the leaver keeps their access.** This corrects 6, which
    holds only for small accounts. With `STET_MEMORY=200M` and the store filled as in 6, take six
    identities that each set 100 short values while merged with the work one. Its reclaim got 507 on
    all 12 tries in a minute, and its session and membership stayed. With two identities, or with
    `1G`, it took at most one retry. Revoking a grant still works. The very largest reclaim also got
    500 on a nearly empty store with `256M`, but worked with `512M`. Should a reclaim always get through?
12. **A stranger's removal can outlast the split, unasked.** Ann's `spare` identity removed `phone` in
    an earlier merge, since undone. Her `home` has a `phone`, and is merged with Bo by mistake, who
    removes it. She links `spare`, and Bo is split off. She has no `phone`, and no decision. Had `spare`
    changed any other setting first, she'd have both, so it turns on something that she can't see.
13. **An account that shows no settings can have too many.** `home` has 100, and all are removed
    through `work`. A new one through `home` then gets 409 `too_many_settings`, since hidden values
    count. Only the history says which names to remove again.
14. **One unusual address refuses the whole sign-in,** with 400, though addresses only serve proposals.
    `ann@corp` and `a@b_c.com` do it. Should such an address be left out instead?
15. **The daily limits count retries, and outlast a reclaim.** Repeating the day's 1,000th change with
    its `idempotency-key` gets 429, though it was saved. So does the 31st try of one saved merge. A
    leaver who uses up the day's changes also leaves the next holder with 429.
16. **Two reclaims can leave one person's accounts never proposed.** `home` is merged with `work1`,
    that with `work2`, and that with `old`. Once both work identities are reclaimed, `home` and `old`
    are apart, and nothing suggests linking them unless they share an address.
