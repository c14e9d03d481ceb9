# Notes

## Open questions about the spec
None.

## Rules that must always hold
1. Friends who share a household or a device, even through others, count as one, so no one household
   can take my account.
2. A vouch counts only if that friend and the claimant have each heard from the other in this attempt.
3. When I object, the recovery stops for good, whatever stage it has reached.
4. Nothing is recommended until enough independent support has stood for the whole waiting period,
   with the relay running, so that I can object. A clock change or a pause of over a minute never
   shortens that time.
5. A friend counts only if they had signed in before the attempt opened, and recent ones count for less.
6. What a friend and the claimant say reaches only the two of them.
7. Nobody acts as me, my friend, the claimant or the team without the key.
8. The team is never advised `restore` while the relay keeps an attempt on my account in which a
   friend said no.
9. A call only opens because the relay asked that friend, or because they themselves gave that
   attempt's code. Such an offer adds no support, and never stops or delays the asking of anyone else.
10. Only its own claimant can withdraw an attempt. That ends no other, and a withdrawn attempt is
    never recommended or approved.
11. The relay never tells anyone the name of a device.
12. No other owner's key can use up the connections that I need to object.

## Other rules
### Friends
- An invitation works for its 7 days, or until the key that it was traded for is first used. That key
  doesn't expire, though `FRIENDS` says `expired` until it's used. To invite someone afresh, the owner
  removes and adds them, which makes them recent again.
- The relay asks just enough friends to make up the shortfall, and never one who would add nothing. It
  picks the one who would add the most, then one from the circle that it has asked least, then the one
  who was named first. A friend who is late can still talk and answer.
- If the turn comes of a friend who has offered, their patience starts then, with no new notice. Any
  friend who has given a verdict counts as having been asked, and isn't asked again.
- A friend who had signed in when an attempt opened may say `no` or `unsure` unasked, even if they weigh
  nothing, with all the effects of that verdict. One who hadn't is told nothing, and has no say.
- A friend can take back a `yes` until the attempt ends, and turn `unsure` into `no`. Neither `no` nor
  `unsure` can become `yes`.
- A `no` isn't a veto. It makes the advice `investigate` in all of the account's attempts, even those
  already recommended, until its own is forgotten, and even if that friend is removed. It changes nothing
  else in them, and claimants and friends aren't told. Their reports have `denied by NAME in attempt N`
  for each such friend, in order of name and with the highest N. A no in a withdrawn attempt only shows
  there while the report's own attempt is recommended.
- A message counts once the relay has written it to the other side's connection. It's refused while
  they're away, and may be lost if they hang up.

### Attempts
- An attempt ends if it's short of support 7 days or more after it opened, or as soon as it can't get
  enough. One that couldn't from the start is refused.
- If support falls short, as when a link comes to light, the attempt goes back to gathering, and its wait
  starts again from the beginning. After a stop, a crash, a pause or a clock change, a wait carries on
  with the time that it had left, and its `waiting until` moves to match. An outage after the disk has
  been full adds all the time since the relay could last save, but never more than starting again would.
  Keeping track of this writes nothing unless an attempt is waiting.
- A withdrawal gives everyone the notices of a rejection, with `withdrawn` for `rejected`.

### Reports
- A friend's line ends `(stepped forward)` if they opened their call or gave a verdict before the relay
  asked them. Until they give one, its reason is `hasn't given a verdict`. The line also says if they
  hadn't signed in, or were `named recently` or `named too recently`, which go by their first sign-in.
- The `history` counts an attempt as stopped by the owner if `OBJECT`, `ADD` or `REMOVE` ended it. It
  leaves withdrawn attempts out of its counts, and ends `, N withdrawn` if there are any.

### Accounts and connections
- An account can be enrolled again, with a new key, only while it has no friends. Its attempts keep their
  numbers, and new ones go on from there.
- A client that has stopped reading is cut off about 2 seconds after its connection is replaced, or after
  a friend is removed or a claimant's attempt ends. An owner who has stopped reading, and is signed out,
  as by an approval, stays connected for about a minute, though no more of their requests are run.
- When the disk or memory is full, owners and friends can still sign in, the owner can object, friends
  can give verdicts, asked or not, and `CODE` works. Only a friend who has been asked or has stepped
  forward in an open attempt can then use a new device, and a message that there's no room to record
  doesn't count. Only objections, verdicts and those devices take from the disk's reserve, so on a full
  disk `WITHDRAW`, or an offer that would open a call, gets `ERR down`.

### Older data
- A wait starts again if its data doesn't say when the relay was down, or if there's no room to convert it.
- Where first sign-ins weren't saved, friends who had signed in count from when they were named. Open
  attempts keep their weights, even for friends who hadn't. The relay may still ask those, but until it
  does they're told nothing and can't step forward.
- An attempt from before there were codes has one too.
