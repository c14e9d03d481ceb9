# Reviews

## 2027-01-09, of 93624f0
One bug, which needs a wrong clock. None was found in withdrawing.

**Tried on the built relay:** 300 random histories of claims, talk, verdicts, offers, withdrawals, links
and kills, against a model written for this review; 200 races of `OBJECT`, `WITHDRAW`, `APPROVE` and a
`no`; odd text, numbers and flags, and lines at their limits; pipelined and half-closed connections; a
claimant flooding a slow friend, whose `no` still got through in a second; 2,500 connected accounts;
the largest account; full memory, with restarts; and a store that was cut short, damaged, linked or in
use. Wrong clocks and a failing disk were tried on the real `main`, in scenes that aren't committed.

### Bug: after a start with a fast clock, waits that begin later are lengthened too, on every account
**Input,** with `--half-after 0s --full-after 0s --wait 10m`:
1. An attempt on ann is waiting. Kill the relay, and start it at once with the clock 365 days fast
   (in a scene, `kill()`, `move_clock(8760h)`, `start([])`).
2. Five seconds later, put the clock right (`move_clock(-8760h)`). The team rejects ann's attempt.
3. Enroll zed, with two friends. A claimant opens an attempt, and both talk and vouch at
   2027-03-31 09:01.

**Right answer:** `waiting until` 09:11 that day, and then a recommendation. The clock was right and the
relay was up for the whole of this wait. README.md and NOTES.md only add the time that the relay is down.

**What it did:** `ATTEMPTS zed` gave `1 waiting until 2028-03-30T09:11:04.601Z`. Two hours and a restart
later it still gave that day, and `APPROVE zed 1 restore` got `ERR early`. With a clock 8 hours fast, as
from a hardware clock in local time, a new wait of 10 minutes was set to last 8 hours and 10 minutes.

### For the owner to decide
Each was seen, and could hurt a user. README.md or NOTES.md allows all but the second and the last.
1. **A slow clock at start-up can skip the wait.** One minute into a 72-hour wait, the relay was down
   for 4 days, and started with its clock a year behind. Once the clock was put right, the attempt was
   recommended and approved. The owner had had about two minutes to object. NOTES.md lets a jump forward
   count, but rule 4 doesn't, and it also says that a wait starts again after such a start. Pausing the
   process likewise uses up a wait.
2. **Any key can be used to keep an owner from objecting.** Signed-in connections never time out, and an
   owner may have any number. Another account's owner took all 14,930 free slots, from one local address.
   ann's `OWNER` got `ERR full` while her wait ran out, and the attempt was approved. The listener
   gives an Internet address less, so this would take several of those.
3. **A wait runs on while an objection can't be saved.** On a disk that refused every write, `OBJECT`
   got `ERR down`. When the disk was mended, after the wait's end, the attempt was recommended and approved.
4. **An impostor can withdraw just ahead of a no.** di's `VERDICT 1 no` then gets `ERR ended`, and the
   next attempt is advised `restore`, with only `1 withdrawn` to show for it.
5. **A no in a withdrawn attempt shows only some of the time** (the open question in NOTES.md). The next
   attempt's report has no sign of it while it waits. Once it's recommended, it has `denied by di in
   attempt 1` just above `0 denied by a friend`. Once it's approved, it has no sign of it again.
6. **A claimant can usually tell each verdict.** With three friends, bob's `yes` sends `* CALL 1 closed`,
   and his `no` sends that and `* CALL 3 here`. So an impostor knows when it's worth withdrawing.
7. **A recovery can be blocked** by ten addresses that fill the account's places (`ERR full`), by a friend
   who signs in with the others' device names (`ERR few`), or by anyone with the owner's key, who objects.
8. **A friend's 32nd device is refused** with `ERR full`, and old ones are never dropped. They can't then
   say no, or take back a vouch, from a new one.
9. **Removing a friend drops the links through them.** bob and cy each shared a household with di. After
   `REMOVE di`, their two vouches got `restore`.
10. **A store that's cut short after a crash loses confirmed changes.** With its last write cut, an
    objection was undone and the attempt was approved. The store only logs that it removed an incomplete
    line. After a clean stop, it refuses the same file. So a copy of a crashed relay's data needs care.
