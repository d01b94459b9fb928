# Reviews

## 2027-01-07, after moves were added

**No bug found.** All of this was tried on the built server:

- 900 random scenes of 90 steps, with six identities each. They mixed settings, merges, splits,
  reclaims, grants, moves, owners and answers. Each step's values, grants, refusals and questions
  were checked, as was what a next holder sees, and that small pages add up to the whole list.
- Odd names, values, employers, cursors and JSON, each kind of caller on others' routes, and repeats.
- Two moves, a split, a reclaim, a merge and a setting at once, 150 times. A `kill -9` during moves
  lost none that had been acknowledged.
- The largest account, with 8,910 removals as well. Its view, split, merge and reclaim each took
  0.1 s or less. Also a full store, and groups of up to 200,000 grants.

### For the owner to decide

Each of these was seen, and could hurt a user. NOTES.md allows 1 to 5, and foresees the full store
in 6.

1. **A grant that changes hands during a mistaken merge can stay with the stranger, unasked.** Ann
   is an admin of `chess`, and is merged with Bo by mistake. Staff move her grant to Bo's identity,
   and then split them. If Bo was a viewer, he's now an admin, Ann has nothing, and no decision is
   opened. She also loses it unasked if Bo was already an owner, or if settling moved it to Bo's work
   identity. Should a split at least list such grants?
2. **A next holder gets some of what was personal.** Ann sets `phone` while signed in at work, and
   staff move her `chess` grant to that identity. After a reclaim, whoever signs in with it has both,
   and nobody is asked about `chess`. They're also shown the id and issuer of her personal identity,
   if it still has the work address. Should a reclaim withhold these?
3. **A stranger keeps the clashing values.** After a mistaken merge is split, Bo's history still has
   Ann's value of each setting that clashed, and nothing can erase it.
4. **A change can be lost with no question, despite rule 4.** Ann sets `theme` at work while merged,
   and a later merge keeps a third identity's value. The work identity is reclaimed, and the later
   merge is split. She has no `theme`, and no decision. Her value is only in the clash's history.
5. **A reclaim asks nothing about memberships.** Two personal identities are joined only through a
   work one, and `club` is granted through the first. After the reclaim the second has lost it, with
   no decision for staff. A split of a mistaken merge would have opened one.
6. **A few customers can fill the store, which then stops sign-ins and customers' splits.** With
   `STET_MEMORY=200M`, about 60 identities did it within their daily limit on settings. Both then got
   507, while staff's splits and reclaims still worked. History is never erased, so only more memory
   helps. NOTES.md says "No quota refuses a split": should a customer's get through here too?
7. **A very large group can be previewed, but not settled.** With 160,000 personal grants to move,
   the preview gets 200, but settling gets 413 `over_memory` and saves nothing. 130,000 work, in
   10 s, during which other writes wait. NOTES.md has no limit on a group's size. Should it?
8. **Repeating a large merge, split or reclaim doesn't return its reply.** Past 1 MiB, a repeat with
   the same `idempotency-key` gets 409 `already_done`. Nothing is done twice, and README.md now says
   so. The reply to a reclaim from ten identities with 100 long settings each is 8 MB.
9. **`.` and `..` can't name a group or a setting,** though NOTES.md allows them. They get 400.

The open question in NOTES.md stands too: a move between two identities of the same employer gets
409 `employers_identity` if it would raise the receiver's role.
