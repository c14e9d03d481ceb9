# Notes

## Open questions about the spec
None.

## Rules that must always hold
1. Friends who share a household or a device, even through others, count as one, so no one household
   can take my account.
2. A vouch counts only if that friend and the claimant have each heard from the other in this attempt.
3. When I object, the recovery stops for good, whatever stage it has reached.
4. Nothing is recommended until enough independent support has stood for the whole waiting period,
   with the relay running, so that I can object. A clock change or a pause of over a minute never
   shortens that time.
5. A friend counts only if they had signed in before the attempt opened, and recent ones count for less.
6. What a friend and the claimant say reaches only the two of them.
7. Nobody acts as me, my friend, the claimant or the team without the key.
8. The team is never advised `restore` while the relay keeps an attempt on my account in which a
   friend said no.
9. A call only opens because the relay asked that friend, or because they themselves gave that
   attempt's code. Such an offer adds no support, and never stops or delays the asking of anyone else.
10. Only its own claimant can withdraw an attempt. That ends no other, and a withdrawn attempt is
    never recommended or approved.
11. The relay never tells anyone the name of a device.
12. No other owner's key can use up the connections that I need to object.

## Other rules
- The relay asks just enough friends to make up the shortfall. It picks the one who would add the
  most, then one from the circle that it has asked least, then the one who was named first.
- A friend who is late can still talk and answer. One who would add nothing is never asked.
- Until a friend who offered gives a verdict, the relay asks whom it would have, at the same times. If
  their own turn comes, their patience starts then, with no new notice. Any friend who has given a
  verdict counts as having been asked, and isn't asked again.
- Wrong codes aren't limited. A friend who finds one by trying them all still needs a conversation, and
  counts for no more than if the relay had asked them.
- An attempt's code is unpredictable, is no help in finding its ticket, and never changes. Only its
  claimant is told it, and it isn't logged. A new attempt never has the code of another that's open on
  that account. Attempts in older data have codes too.
- An offer opens a call at any stage of an open attempt, until that friend's verdict or the attempt's
  end. What other friends have said never makes an open attempt refuse one.
- A friend who had signed in when an attempt opened may say `no` or `unsure` unasked, even if they
  weigh nothing, with all the effects of that verdict. One who hadn't is told nothing, and has no say.
- A friend's line in a report ends `(stepped forward)` if they opened their call or gave a verdict
  before the relay asked them. Until they give one, its reason is `hasn't given a verdict`.
- A message counts once the relay has written it to the other side's connection. It isn't saved, so
  it's refused while they're away, and may be lost if they hang up. A call holds 16 undelivered ones.
- A friend can take back a `yes` until the attempt ends, and turn `unsure` into `no`. Neither `no`
  nor `unsure` can become `yes`.
- A `no` isn't a veto. It makes the advice `investigate` in all of the account's attempts, even those
  already recommended, until its own is forgotten, and even if that friend is removed or its own is
  withdrawn. It changes nothing else in them, and claimants and friends aren't told. Just before
  `history`, their reports have `denied by NAME in attempt N` for each such friend, in order of name and
  with the highest N. A withdrawn attempt only shows there while the report's own is recommended.
- A claimant can withdraw at any stage. Everyone gets the notices of a rejection, with `withdrawn` for
  `rejected`. Its place is free at once, but it still counts toward its address's claims for the hour.
- A withdrawn attempt takes no more verdicts or objections, like any that has ended. So a claimant whose
  call goes badly can withdraw before the friend says no, and is then only counted as withdrawn.
- Apart from a friend's no, reports on the account's other attempts read as if a withdrawn one had never
  been opened. Their `history` ends `, N withdrawn`, if any of the other kept attempts were.
- When the disk or memory is full, owners and friends can still sign in, the owner can object, friends
  can give verdicts, asked or not, and `CODE` works. Only a friend who has been asked or has stepped
  forward in an open attempt can then use a new device, and a message that there's no room to record
  doesn't count. On a full disk, `WITHDRAW`, or an offer that would open a call, gets `ERR down`.
- Only objections, verdicts and those devices take from the disk's small reserve. About 240 verdicts on
  the largest account use it up, and then nobody can object, though nothing can be approved either. A
  relay that can't save is still running, so waits go on.
- If support falls short, as when a link comes to light, the attempt goes back to gathering, and the
  wait starts again from the beginning.
- After a stop, a crash, a pause or a clock change, a wait carries on with the time that it had left,
  and its `waiting until` moves to match. An outage may add up to a minute more. After the disk has been
  full, it adds all the time since the relay could last save, but never more than starting again would.
  Keeping track writes nothing unless an attempt is waiting. Recommendations already made, patience and
  the 7 days to gather aren't affected.
- A wait in older data keeps the time that it had. It starts again if that data doesn't say when the
  relay was down, or if there's no room to convert it.
- An attempt ends if it's short of support 7 days or more after it opened, or as soon as it can't get
  enough. One that couldn't from the start is refused. An ended attempt is forgotten after 90 days,
  and there's no limit on how many are kept.
- An attempt keeps the flags that it was opened under. Its times, other than the wait, follow the
  machine's clock.
- Anyone with the owner's key can object until the team approves, even after a recommendation. So a
  thief who has it can stop every recovery. Reports count the objections, but the team can't overrule one.
- An approval ends the account's other attempts, and signs out the old owner key.
- A claimant is never told the friends' names or verdicts, though the stage, or another friend's being
  called, may give a verdict away. Being called may likewise tell a friend that another declined.
- A friend's households and devices are only forgotten when the friend is removed. That drops their
  links, so two friends whom only they linked are independent at once. Adding them again makes them recent.
- The owner declares households and devices, and a friend's client names its device at each sign-in.
  Nothing attests a device, so friends who collude can hide one that the owner hasn't declared.
- An invitation works for 7 days, or until the key that it was traded for is first used. That key
  doesn't expire, though `FRIENDS` says `expired` until it's used. To invite someone afresh, the owner
  removes and adds them.
- A friend who hadn't signed in when an attempt opened weighs nothing in it, whatever the flags, and
  the report says so. Its `named recently` and `named too recently` go by the first sign-in too.
- In data from before first sign-ins were saved, friends who had signed in count from when they were
  named, and open attempts keep their weights, even for friends who hadn't. The relay may still ask
  those, but until it does they're told nothing and can't step forward.
- An account can be enrolled again, with a new key, only while it has no friends. Its attempts keep
  their numbers, and new ones go on from there.
- A friend or a claimant has one connection, and an owner 8. One more replaces the oldest.
- A client that has stopped reading is cut off about 2 seconds after its connection is replaced, or
  after a friend is removed or a claimant's attempt ends. An owner who has stopped reading, and whose
  key is signed out, stays connected for about a minute, though no more of their requests are run.
- A report's history counts an attempt as stopped by the owner if `OBJECT`, `ADD` or `REMOVE` ended it.
- The team is shown the 100 oldest recommendations, and later ones as it deals with those.
- Names of accounts, friends, households and devices are 1 to 64 of `a-z 0-9 - _ . @ +`. A message is
  at most 2,000 bytes and a contact 256, with no control characters, tabs or marks of text direction,
  except that a message may have U+200E, U+200F and U+061C, which are delivered unchanged.
- An account has at most 16 friends, with 48 households and devices each. A friend who has 32 can't
  sign in from a new device, and it isn't recorded, even if it's another friend's.
- An account has at most 30 open attempts, and 3 from one address (or IPv6 /48), which may try 60
  claims an hour. Behind a TCP proxy all claimants share one address. The team can reject attempts to
  make room.
- A claim needs no key, so ten addresses can fill an account's places for a week, and refill any that
  the team clears. Nothing limits how fast a claimant writes to a friend, and enough ended attempts
  fill the relay's memory. By withdrawing each, one address can leave 60 an hour, which over 90 days
  is about 330 MB on the largest account.
- How much support is enough, how recent is recent and how long the wait is are flags, with the
  defaults in README.md.
