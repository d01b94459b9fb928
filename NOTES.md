# Notes

## Open questions about the spec

- **What counts as access that "came through" an employer's identity?** Every membership is granted
  through exactly one identity, which whoever grants it has to name. If staff name a personal
  identity, the membership is a personal one, even if the group is the employer's.
- **What happens to merges that a reclaimed identity proved?** They are all undone, since the
  employer could sign in as that identity. So two personal accounts that were joined only through
  it come apart too, and are proposed to each other again.
- **Who gets a setting that was changed while merged?** The identity that the customer was signed
  in with, even an employer's. The other side goes back to its own value, and is asked about it.
- **Who gets a value that a decision copied to an employer's identity?** Not its next holder, since
  it came through another identity. If the copy replaced that identity's own value, the next holder
  finds none there, just as if the customer had removed it.
- **May staff move a personal membership to an employer's identity?** Yes, by accepting a decision.
  That says it was meant for that identity, so it then leaves with it, and its next holder has it.
- **May a next holder be proposed the earlier holder's other identities?** Yes, if one of them still
  has the work address. They see its id and issuer, as anyone with that address would. The
  alternative is never to propose them, even when the same person gets the identity back.
- **Should a split offer a change that's no longer in use?** No. If a later merge or change has set
  it aside, it leaves with its identity and nobody is asked, even if that later merge is undone too.
  The alternative is to offer every value that was written while merged.
- **Can an identity gain, lose or change its employer?** No. A sign-in that says so is refused,
  because it could hand a personal identity's memberships to an employer.
- **How long is history kept?** For good. The spec has no way to erase an account, so there's none.
  It's all held in memory as well as on disk. The daily limits still let each identity add about 8 MB
  a day, and only the front end can limit how many identities a person has.

## Rules that must always hold

1. My account is merged with another only when I've just signed in to both. A matching address is
   never enough.
2. If I merge and then split straight away, both accounts have exactly the memberships and settings
   that they had.
3. Access that came through my employer's identity leaves with it, and whoever holds it next can't
   see or reach what came through my other identities.
4. Nothing that I changed while merged is lost in a split. It stays with the identity that it came
   through, and if my account loses a setting that way, I'm asked whether I want it.
5. I can always find out where a membership or a setting came from, and how a clash was settled.
6. Nobody outside my account can change my settings, and no customer can grant themselves access.

## Other rules

Signing in
- An identity is its issuer and subject, compared exactly. Each sign-in replaces its addresses.
- A session lasts 12 hours, and follows its identity through merges and splits.

Proposals
- Identities that share an address, ignoring ASCII case, are proposed to each other. A proposal
  shows only the other's id and issuer, and that address. A merge doesn't need one.
- An identity isn't proposed again once it's dismissed, or split off as a mistake. A reclaimed
  identity starts afresh, and may be proposed any of them.

Merging
- Linking a new identity is a merge with the empty account that its first sign-in made.
- Both sign-ins have to be under ten minutes old, and each can prove only one merge.
- The account takes the id of its oldest personal identity, or else of its oldest. The ids that
  were merged away still lead to it, and come back in a split.
- A setting that clashes with no choice given keeps the caller's value. A choice about one that
  doesn't clash is refused. A removed setting doesn't clash, and gives way to the other's value.
- A removal hides only the values that its account had when it was made, or last kept by a merge.
- Where both are in a group, both grants stay and the higher role counts.

Splitting
- Any merge can be undone, by staff or through any of the account's identities, and the others stand.
- Each side keeps its own identities' history, including the clashes of the merge that was undone.
- A side is also asked about a setting if the value that a later merge kept has left, and its
  identities' remaining values differ.
- A side's decisions are held by its identity that made the merge, and stay with that one if the
  side is split again.
- Accepting a decision copies the value to the identity that the customer is signed in with.
- After a mistaken merge, staff are asked whether to move each personal membership that was first
  granted while merged, if the other side isn't in that group. It would go to that side's identity
  that made the merge or, if that's an employer's, to the one whose id the account has.
- They can't move it once it has been revoked, or the identity that would get it has joined the
  group, been reclaimed, or is no longer in an account with either identity that made the merge.

Reclaiming
- Staff reclaim on an employer's behalf. The identity's sessions end and its addresses are cleared.
- It can still sign in, to an account of its own, which is asked nothing. Only staff can see its
  history from before the reclaim.
- It keeps the values that were set through it, but none that an accepted decision copied to it, and
  none of its removals. Staff then see those only in its history.
- Its open decisions pass to the identity that it was first merged with, or are declined if it's alone.

Limits
- An account has at most 10 identities. Each has at most 10 addresses, 500 memberships, 100
  settings of 1,000 bytes, and 100 sessions, past which its oldest ends.
- The name of a group or a setting has 1 to 100 of `a-z 0-9 . _ - :`.
- An identity may make 1,000 changes to settings a day, besides the decisions that it accepts.
- An identity may be in 30 requests to merge a day, on either side, and whichever of its account's
  identities signed in. A refused one counts too, but a preview doesn't. A restart resets both counts.
- Two accounts can't merge while they have over 1,000 open decisions. No quota refuses a split.
