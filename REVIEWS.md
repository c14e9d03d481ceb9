# Reviews

## 2027-01-09, of 93624f0
One bug, which needs a wrong clock. None was found in withdrawing.

**Tried on the built relay:** 300 random histories of claims, talk, verdicts, offers, withdrawals, links
and kills, against a model written for this review; 200 races of `OBJECT`, `WITHDRAW`, `APPROVE` and a
`no`; odd text, numbers and flags, and lines at their limits; pipelined and half-closed connections; a
claimant flooding a slow friend, whose `no` still got through in a second; 2,500 connected accounts;
the largest account; full memory, with restarts; and a store that was cut short, damaged, linked or in
use. Wrong clocks and a failing disk were tried on the real `main`, in scenes that aren't committed.

### Bug: after a start with a fast clock, waits that begin later are lengthened too, on every account
**Input,** with `--half-after 0s --full-after 0s --wait 10m`:
1. An attempt on ann is waiting. Kill the relay, and start it at once with the clock 365 days fast
   (in a scene, `kill()`, `move_clock(8760h)`, `start([])`).
2. Five seconds later, put the clock right (`move_clock(-8760h)`). The team rejects ann's attempt.
3. Enroll zed, with two friends. A claimant opens an attempt, and both talk and vouch at
   2027-03-31 09:01.

**Right answer:** `waiting until` 09:11 that day, and then a recommendation. The clock was right and the
relay was up for the whole of this wait. README.md and NOTES.md only add the time that the relay is down.

**What it did:** `ATTEMPTS zed` gave `1 waiting until 2028-03-30T09:11:04.601Z`. Two hours and a restart
later it still gave that day, and `APPROVE zed 1 restore` got `ERR early`. With a clock 8 hours fast, as
from a hardware clock in local time, a new wait of 10 minutes was set to last 8 hours and 10 minutes.

### For the owner to decide
Each was seen, and could hurt a user. README.md or NOTES.md allows all but the second and the last.
1. **A slow clock at start-up can skip the wait.** One minute into a 72-hour wait, the relay was down
   for 4 days, and started with its clock a year behind. Once the clock was put right, the attempt was
   recommended and approved. The owner had had about two minutes to object. NOTES.md lets a jump forward
   count, but rule 4 doesn't, and it also says that a wait starts again after such a start. Pausing the
   process likewise uses up a wait.
2. **Any key can be used to keep an owner from objecting.** Signed-in connections never time out, and an
   owner may have any number. Another account's owner took all 14,930 free slots, from one local address.
   ann's `OWNER` got `ERR full` while her wait ran out, and the attempt was approved. The listener
   gives an Internet address less, so this would take several of those.
3. **A wait runs on while an objection can't be saved.** On a disk that refused every write, `OBJECT`
   got `ERR down`. When the disk was mended, after the wait's end, the attempt was recommended and approved.
4. **An impostor can withdraw just ahead of a no.** di's `VERDICT 1 no` then gets `ERR ended`, and the
   next attempt is advised `restore`, with only `1 withdrawn` to show for it.
5. **A no in a withdrawn attempt shows only some of the time** (the open question in NOTES.md). The next
   attempt's report has no sign of it while it waits. Once it's recommended, it has `denied by di in
   attempt 1` just above `0 denied by a friend`. Once it's approved, it has no sign of it again.
6. **A claimant can usually tell each verdict.** With three friends, bob's `yes` sends `* CALL 1 closed`,
   and his `no` sends that and `* CALL 3 here`. So an impostor knows when it's worth withdrawing.
7. **A recovery can be blocked** by ten addresses that fill the account's places (`ERR full`), by a friend
   who signs in with the others' device names (`ERR few`), or by anyone with the owner's key, who objects.
8. **A friend's 32nd device is refused** with `ERR full`, and old ones are never dropped. They can't then
   say no, or take back a vouch, from a new one.
9. **Removing a friend drops the links through them.** bob and cy each shared a household with di. After
   `REMOVE di`, their two vouches got `restore`.
10. **A store that's cut short after a crash loses confirmed changes.** With its last write cut, an
    objection was undone and the attempt was approved. The store only logs that it removed an incomplete
    line. After a clean stop, it refuses the same file. So a copy of a crashed relay's data needs care.

## 2027-01-09, second review, of 9dff2af
Two bugs: friends' private device names are given away, and a slip in the report's wording. The code
is the same as in the review above, so its bug and its gaps still stand.

**Tried on the built relay,** where that review hadn't looked: people who are friends on one account and
owners of another; TLS, with its helper killed or missing, a renewed certificate and 3,000 stalled
handshakes; a line sent a byte at a time between notices, and 95 seconds of silence, with and without TLS;
30 kills and stops during 138,000 claims, some while the store was being rewritten (1,600 were looked up,
and none was lost); a second process taking over during a wait; 3,000 recoveries with 12,000 connections;
odd team tokens and contacts; and another owner's costliest request from 2,000 connections, which held up
an objection for 8 seconds at most. Half weights, 90 days and years were tried in scenes that aren't committed.

### Bug 1: a friend can read the others' private device names, and block a recovery for good
**Input,** with `--half-after 0s --full-after 0s --wait 10m`. Each device has a random name of 32 hex
digits, which its client uses for every sign-in there and tells nobody else, as README.md asks.
1. ann names bob, cy and di, in three households, and each signs in from their own device.
2. bob has an account too, and names cy and di. They sign in to it from the same devices.
3. ann is locked out, and claims. cy and di talk and vouch, so her attempt is waiting.
4. bob, as the owner of his own account, sends `FRIENDS`.
5. For each device in the reply, he connects with `FRIEND ann bob BOB DEVICE`.

**Right answer:** step 4 gives bob nothing that he can sign in with as cy's or di's device, and ann's
attempt goes on waiting. README.md's one defense against a spiteful friend is that these names are random
and private. It says that `FRIENDS` gives a status and a circle, and not that it gives devices. Friends
will often name each other, and bob never touched either device.

**What it did:** `FRIENDS` gave both names in full, as in `cy joined … device
c410dfe6c54a05488d39ec885bc8eaa1`. Both sign-ins got `OK`, and ann got `* ATTEMPT 1 ended unsupported`.
Her next claim got `ERR few`, which a restart doesn't cure, and the team's `ENROLL ann` got `ERR exists`.
Gap 7 above took it that the friend already knew the names. Here the relay tells him.

### Bug 2, small: from 1,000 attempts on, the `history` line writes its numbers in two ways
**Input:** 1,001 claims on ann, from 17 addresses, and `OBJECT` after each. Then `REPORT ann 1001`.

**Right answer:** `history 1000 other attempts, 1000 stopped by the owner, 0 denied by a friend`. The
protocol's other numbers are plain digits, and commas are what separate this line's counts.

**What it did:** `history 1,000 other attempts, 1000 stopped by the owner, 0 denied by a friend`. A client
that reads digits, or splits at commas, would take the account that's attacked most to have 1 other attempt.

### For the owner to decide
Each was seen, and could hurt a user. README.md or NOTES.md allows each, though neither spells out the first two.
1. **A thief's invitations outlive the recovery.** The old owner key added two friends, and then a claimant
   was approved, which signed that key out. Both invitations still worked. The two joined, stepped forward
   and vouched, and a new attempt was advised `restore` with no word from ann's real friends. At the default
   flags that takes 30 days and the wait. Nothing prompts a recovered owner to look at `FRIENDS`.
2. **One friend's `unsure` can shut out another's no.** With two friends, bob's `unsure` ends the attempt at
   once. cy's `VERDICT 1 no` then gets `ERR ended`, and so does bob's. The next attempt was advised
   `restore`, with `0 denied by a friend`. This is gap 4 above, but with no withdrawal.
3. **A recommendation never expires, but the no against it does.** di said no in attempt 1, and attempt 2
   was recommended as `investigate`. The team left it open. 90 days after attempt 1 ended, they got
   `* RECOMMENDED ann 2 restore`, and its report had no trace of the no. Two years on it was still approved.
4. **A friend shown as `expired` can still get in.** Someone traded cy's invitation for a key, and didn't
   use it. A year later `FRIENDS` said `cy expired`, yet the key signed in, ann got no notice, and 30 days
   later it counted in full. An owner would take `expired` to mean that there's nothing to remove.
5. **A second `ENROLL` silently takes an account that has no friends yet.** It gets the same `OK key` as
   for a new name, the first owner gets `ERR denied`, and nothing is logged, unlike an approval. So a
   team member who mistypes a name can't tell that they've given away someone else's account.
