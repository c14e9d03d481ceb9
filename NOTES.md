# Notes

## Open questions about the spec
- **What does a friend's "no" do?** The spec only speaks of vouches. Here it isn't a veto, so one
  spiteful friend can't lock anybody out, but it turns the recommendation from `restore` to
  `investigate`.
- **How does the relay learn of households and devices?** The owner declares them, and a friend's
  client names its device at each sign-in. Nothing attests a device, so friends who collude can hide
  one that the owner hasn't declared.
- **How much is enough, how recent is recent, and how long is the wait?** The spec gives no numbers,
  so they're flags. README.md has the defaults.
- **When is it too late to object?** Only once the team has approved. An objection also withdraws a
  recommendation that the team has already been given.

## Rules that must always hold
1. Friends who share a household or a device, even through others, count as one, so no one household
   can take my account.
2. A vouch counts only if that friend and the claimant have each heard from the other in this attempt.
3. When I object, the recovery stops for good, whatever stage it has reached.
4. Nothing is recommended until enough independent support has stood for the whole waiting period.
5. Only friends whom I named before the attempt count, and recent ones count for less.
6. What a friend and the claimant say reaches only the two of them.
7. Nobody acts as me, my friend, the claimant or the team without the key.
