# Notes

## Open questions about the spec

- **Should a split also tell staff of a grant that an accepted decision took across it?** That takes
  two accounts that were split, merged again and then split again. The ticket names moves and
  settling, so only those open a notice.
- **Should it tell them of a grant that crossed by way of an identity that has since left?** The sides
  are the two accounts that the split leaves, so it doesn't. If that identity left in a split, staff
  were told then, but if it left in a reclaim, they never are.

## Rules that must always hold

1. My account is merged with another only when I've just signed in to both. A matching address is
   never enough.
2. If I merge and then split straight away, both accounts have exactly the memberships and settings
   that they had.
3. Access that came through my employer's identity leaves with it, and whoever holds it next can't
   see or reach what came through my other identities.
4. Nothing that I changed while merged is lost in a split. It stays with the identity that it came
   through, and if my account loses a setting that way, I'm asked whether I want it.
5. I can always find out where a membership or a setting came from, and how a clash was settled.
6. Nobody outside my account can change my settings, and no customer can grant themselves access.
7. Nobody is ever in an employer's group except through one of that employer's identities.
8. Giving a group an owner gives no account a role above the one that it had, and changes no other
   group.
9. Straight after staff move a membership between my identities, every account has the same role in
   every group as it had just before.
10. A reclaim ends the leaver's access, however full the store is. My decisions may have to wait for
    room, but none is lost.
11. A split tells staff of each grant that crossed between its sides, and accepting a decision gives
    only the role that it shows.
12. A removal never hides a value that its account didn't have when it was made, whatever merges
    follow.

## Other rules

Signing in
- An identity is its issuer and subject, compared exactly. Each sign-in replaces its addresses.
- An identity can't gain, lose or change its employer. A sign-in that says so is refused.
- A session lasts 12 hours, and follows its identity through merges and splits.

Proposals
- Identities that share an address, ignoring ASCII case, are proposed to each other. A proposal
  shows only the other's id and issuer, and that address. A merge doesn't need one.
- An identity isn't proposed again once it's dismissed, or split off as a mistake, unless a reclaim
  later parts the two accounts. A reclaimed identity starts afresh, and may be proposed any of them.
- A next holder is proposed the earlier holder's other identities if they still have the work address.

Memberships
- Each is granted through exactly one identity, which staff name. If that's a personal identity, the
  membership is a personal one, whatever the group is called. An owned group takes no such grant.
- Staff may move a personal membership to an employer's identity, directly, by accepting a decision
  or by settling. It then counts as having come through that one: it leaves with it, and its next
  holder has it.

Moving a membership
- Staff may move a grant to another identity in its account, which ends with the higher of its own
  role and the moved one. If its role changes, its grant is the caller's, as of then. Otherwise it's
  left as it was.
- The first identity gets one entry in its history, which says where the grant went. The receiver
  gets an ordinary one if its role changes. Neither names an owner.
- A receiver that wasn't in the group counts as first granted it by the move. One that was takes no
  room under its limit.
- A move off an employer's identity gets 409 `employers_identity`, even to another identity of the
  same employer, unless the receiver already has as high a role. Staff can still revoke and grant.
- An open decision about the moved grant stays open and can only be declined, even if it's moved back.

Owning a group
- A group has no owner until staff name one, and never more than one. Employers are compared exactly.
- Naming one is refused, in this order, if another employer owns the group, if another's identity is
  in it, if a personal identity is in it and staff didn't ask to settle, or if a move would take an
  identity past its limit. A move to one that's already in the group takes no room.
- Settling moves each personal grant to its account's oldest identity of that employer, or revokes it
  if there's none. The receiver ends with the highest of its own role and those moved to it.
- Each identity whose role changes gets one entry in its history, which names the owner. A moved
  grant's says where it went, but the receiver's doesn't say where it came from.
- If the receiver's role changes, its grant is the caller's, as of then. Otherwise it's left as it was.
- Getting an owner declines the group's open staff decisions, except notices, in the caller's name.
- Naming the present owner again changes nothing, and removing an owner changes no grant.
- A preview holds nothing in place. Settling goes by the grants and accounts that there are then.

Merging
- Linking a new identity is a merge with the empty account that its first sign-in made.
- Both sign-ins have to be under ten minutes old, and each can prove only one merge.
- The account takes the id of its oldest personal identity, or else of its oldest. The ids that
  were merged away still lead to it, and come back in a split.
- A setting that clashes with no choice given keeps the caller's value. A choice about one that
  doesn't clash is refused. A removed setting doesn't clash, and gives way to the other's value.
- Where both are in a group, both grants stay and the higher role counts.

Splitting
- Any merge can be undone, by staff or through any of the account's identities, and the others stand.
- Each side keeps its own identities' history, including the clashes of the merge that was undone.
- A setting that was changed while merged stays with the identity that the customer was signed in
  with, even an employer's. The other side goes back to its own value, and is asked about it.
- If a side gets back a setting that the account had removed, it's asked about the latest removal that
  hid its value.
- Otherwise, nobody is asked about a change that a later merge or change has set aside, even if that
  later merge is undone too. It leaves with its identity.
- A side is also asked about a setting if the value that a later merge kept has left, and its
  identities' remaining values differ.
- A side's decisions are held by its identity that made the merge, and stay with that one if the
  side is split again.
- Accepting a decision copies the value to the identity that the customer is signed in with.
- After a mistaken merge, staff are asked whether to move each personal membership that was first
  granted while merged, if the other side isn't in that group. It would go to that side's identity
  that made the merge or, if that's an employer's, to the one whose id the account has.
- They can't move it once it has been revoked, or the identity that would get it has joined the
  group, been reclaimed, or is no longer in an account with either identity that made the merge.
  Nor can they while the grant has another role than the decision's `role`.
- A decision from before they showed a role takes its grant's when the server next starts, or null if
  that grant was revoked or moved, even if it has been granted again. Answers that are already in the
  history show none.
- A split opens a `moved_membership` notice for staff for each time since its merge that a move or
  settling took a grant from one side to the other, whatever has become of the grant. It opens none
  if it already asks whether to move the receiver's grant in that group, and a reclaim opens none.
- Either answer closes a notice and changes no grant, and nothing else closes one. Its `identity` is
  the receiver. The answer is in both identities' histories, where only staff see it.

Reclaiming
- Staff reclaim on an employer's behalf. The identity's sessions end and its addresses are cleared.
- Every merge that it proved is undone. So two personal accounts that were joined only through it
  come apart too. Each is proposed the other, even after an earlier dismissal or mistaken merge between
  them, and either can dismiss it again.
- It can still sign in, to an account of its own, which is asked nothing. Only staff can see its
  history from before the reclaim.
- It keeps the values that were set through it, but none that an accepted decision copied to it, and
  none of its removals. Staff then see those only in its history. If a copy replaced its own value,
  the next holder finds none there.
- Its open decisions pass to the identity that it was first merged with, or are declined if it's alone.
- Decisions that had to wait for room offer the values that there were at the reclaim. Their
  `opened_at` is when they did open. Until then, the identity may still be proposed to an account that
  an earlier reclaim parted from it.

Limits
- An account has at most 10 identities. Each has at most 10 addresses, 500 memberships, 100
  settings of 1,000 bytes, and 100 sessions, past which its oldest ends.
- The name of a group or a setting has 1 to 100 of `a-z 0-9 . _ - :`.
- An identity may make 1,000 changes to settings a day, besides the decisions that it accepts.
- An identity may be in 30 requests to merge a day, on either side, and whichever of its account's
  identities signed in. A refused one counts too, but a preview doesn't. A restart resets both counts.
- Two accounts can't merge while they have over 1,000 open decisions. No quota refuses a split.
- History is kept for good, in memory as well as on disk, and no account can be erased. Each identity
  can add about 8 MB a day, and only the front end can limit how many identities a person has.
