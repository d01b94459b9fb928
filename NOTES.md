# Notes

## Rules that must always hold

1. My account is merged with another only when I've just signed in to both. A matching address is
   never enough.
2. If I merge and then split straight away, both accounts have exactly the memberships and settings
   that they had.
3. Access that came through my employer's identity leaves with it, and whoever holds it next can't
   see or reach what came through my other identities.
4. Nothing that I changed while merged is lost in a split. It stays with the identity that it came
   through, and if my account loses a value that it was using, I'm asked whether I want it.
5. I can always find out where a membership or a setting came from, and how a clash was settled.
6. Nobody outside my account can change my settings, and no customer can grant themselves access.
7. Nobody is ever in an employer's group except through one of that employer's identities.
8. Giving a group an owner gives no account a role above the one that it had, and changes no other
   group.
9. Straight after staff move a membership between my identities, every account has the same role in
   every group as it had just before.
10. A reclaim ends the leaver's access, however full the store is. My decisions may have to wait for
    room, but none is lost.
11. A split tells staff of each grant that a move or settling took straight from one of its sides to
    the other, and accepting a decision gives only the role that it shows.
12. A removal never hides a value that its account didn't have when it was made, whatever merges
    follow.

## Other rules

Signing in
- An identity is its issuer and subject, compared exactly. Each sign-in replaces its addresses.
- One address that isn't an ordinary email address, such as `ann@corp` or `a@b_c.com`, gets the whole
  sign-in refused with 400.
- An identity can't gain, lose or change its employer. A sign-in that says so is refused.
- A session lasts 12 hours, and follows its identity through merges and splits.

Proposals
- Identities that share an address, ignoring ASCII case, are proposed to each other. A proposal
  shows only the other's id and issuer, and that address. A merge doesn't need one.
- An identity isn't proposed again once it's dismissed, or split off as a mistake.
- A reclaim overrules that for the identities that were merged directly with the reclaimed one. Each
  is proposed to the others' accounts, and can be dismissed again. So two accounts that were joined
  through two work identities in a row aren't proposed once both are reclaimed, unless they share an
  address.
- A reclaimed identity starts afresh. Its next holder is proposed any of the earlier holder's
  identities that still has the work address, and so sees its id and issuer.

Memberships
- Each is granted through exactly one identity, which staff name. If that's a personal identity, the
  membership is a personal one, whatever the group is called.
- Staff may move a personal one to an employer's identity, directly, by settling or by accepting a
  decision. It then counts as having come through that one, so its next holder has it.
- In a move or settling, the receiver ends with the highest of its own role and those moved to it. If
  that changes its role, its grant is the caller's, as of then, and otherwise it keeps the one it had.
  One that wasn't in the group counts as first granted it then, and one that was takes no more room.
- Each identity whose role they change gets one entry in its history. The giver's says where the grant
  went, but the receiver's doesn't say where it came from. Only settling's entries name the owner.

Owning a group
- A group has no owner until staff name one, and never more than one. Employers are compared exactly.
- Naming one is refused, in this order, if another employer owns the group, if another's identity is
  in it, if a personal identity is in it and staff didn't ask to settle, or if a move would take an
  identity past its limit.
- Settling moves each personal grant to its account's oldest identity of that employer, or revokes it
  if there's none. It goes by the grants and accounts that there are then, whatever a preview said.
- Getting an owner declines the group's open staff decisions, except notices, in the caller's name.
- Naming the present owner again changes nothing, and removing an owner changes no grant.

Merging
- Linking a new identity is a merge with the empty account that its first sign-in made.
- The account takes the id of its oldest personal identity, or else of its oldest. The ids that
  were merged away still lead to it, and come back in a split.
- A setting that clashes with no choice given keeps the caller's value. A choice about one that
  doesn't clash is refused. A removed setting doesn't clash, and gives way to the other's value.
- Where both are in a group, both grants stay and the higher role counts.

Splitting
- Any merge can be undone, by staff or through any of the account's identities, and the others stand.
- Each side keeps its own identities' history, including the clashes of the merge that was undone. So
  after a mistaken merge, a stranger can still read the other's value of each setting that clashed.

Decisions about settings
- A setting that was changed while merged stays with the identity that the customer was signed in
  with, even an employer's. The other side goes back to its own value, and is asked about it.
- If a side gets back a setting that the account had removed, it's asked about the latest removal that
  hid its value.
- Otherwise, nobody is asked about a change that a later merge or change has set aside, even if that
  later merge is undone too. It leaves with its identity, so the customer can lose it unasked.
- A side is also asked about a setting if the value that a later merge kept has left, and its
  identities' remaining values differ.
- A side's decisions are held by its identity that made the merge, and stay with that one if the
  side is split again.
- A decision stays open if its setting is changed again. Accepting it copies the offered value to the
  identity that the customer is signed in with.

Decisions for staff
- After a mistaken merge, staff are asked whether to move each personal membership that was first
  granted while merged, if the other side isn't in that group. It would go to that side's identity
  that made the merge or, if that's an employer's, to the one whose id the account has.
- The question stays open but can only be declined once the grant has been revoked or moved, even if
  it comes back. So too if the identity that would get it has joined the group, been reclaimed, or is
  no longer in an account with either identity that made the merge, and while the grant has another
  role than the decision's `role`.
- A question from before they showed a role takes its grant's when the server next starts, or null if
  that grant was revoked or moved. Answers that were already in the history show none.
- A split opens a `moved_membership` notice for each time since its merge that a move or settling took
  a grant straight from one of the two accounts that it leaves to the other, whatever has become of
  the grant. It opens none if it already asks whether to move the receiver's grant in that group. Nor
  does it for a grant that an accepted decision took across, or one that crossed by way of an identity
  that has since left in a split or a reclaim.
- Either answer closes a notice and changes no grant, and nothing else closes one. Its `identity` is
  the receiver. The answer is in both identities' histories, where only staff see it.
- A reclaim opens no question or notice for staff, even if it parts two personal accounts and one of
  them loses a membership.

Reclaiming
- The identity's sessions end, its addresses are cleared, and every merge that it proved is undone. So
  two personal accounts that were joined only through it come apart too.
- It can still sign in, to an account of its own, which is asked nothing. Only staff can see its
  history from before the reclaim.
- Its next holder has the values that were set through it, even personal ones, but none that an
  accepted decision copied to it, and none of its removals. Staff then see those only in its history.
  If a copy replaced its own value, the next holder finds none there.
- Its open decisions pass to the identity that it was first merged with, or are declined if it's alone.
- Decisions that had to wait for room offer the values that there were at the reclaim. Their
  `opened_at` is when they did open. Until then, the identity may still be proposed to an account that
  an earlier reclaim parted from it.

Limits
- An account has at most 10 identities. Each has at most 10 addresses, 500 memberships, 100
  settings of 1,000 bytes, and 100 sessions, past which its oldest ends.
- A value that another identity's removal hides still counts toward its own identity's 100, until
  that one removes it too. So an account that shows no settings can get 409 `too_many_settings`.
- The name of a group or a setting has 1 to 100 of `a-z 0-9 . _ - :`, but `.` and `..` are refused.
- An identity may make 1,000 changes to settings a day, besides the decisions that it accepts.
- An identity may be in 30 requests to merge a day, on either side, and whichever of its account's
  identities signed in. A refused one counts too, but a preview doesn't.
- Both daily limits count retries, so repeating a request that was saved can get 429. A restart resets
  the counts, but a reclaim doesn't, so a next holder may find them used up.
- Two accounts can't merge while they have over 1,000 open decisions. No quota refuses a split.
- History is kept for good, and no account can be erased. Each identity can add about 8 MB a day, and
  only the front end can limit how many identities a person has.
