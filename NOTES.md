# Notes

## Open questions about the spec

- **What counts as access that "came through" an employer's identity?** Every membership is granted
  through exactly one identity, which whoever grants it has to name. If staff name a personal
  identity, the membership is a personal one, even if the group is the employer's.
- **What happens to merges that a reclaimed identity proved?** They are all undone, since the
  employer could sign in as that identity. So two personal accounts that were joined only through
  it come apart too, and are proposed to each other again.
- **Who gets a setting that was changed while merged?** The identity that the customer was signed
  in with, even an employer's. The other side goes back to its own value, and is asked about it.
- **Can an identity gain, lose or change its employer?** No. A sign-in that says so is refused,
  because it could hand a personal identity's memberships to an employer.
- **How long is history kept?** For good. The spec has no way to erase an account, so there's none.

## Rules that must always hold

1. My account is merged with another only when I've just signed in to both. A matching address is
   never enough.
2. If I merge and then split straight away, both accounts have exactly the memberships and settings
   that they had.
3. Access that came through my employer's identity leaves with it, and whoever holds it next can't
   see or reach the rest of my account.
4. Nothing that I changed while merged is lost in a split. It stays with the identity that it came
   through, and the side that loses it has a decision listed.
5. I can always find out where a membership or a setting came from, and how a clash was settled.
6. Nobody outside my account can change my settings, and no customer can grant themselves access.
