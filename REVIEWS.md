# Reviews

## 2027-01-08, of 1f82730
One small bug. I found no lost data, panic or slow request. Tubes below are (row, position).

### Bug: the `half_plugged` refusal names the wrong lowest limit once tubes are approved
**Input.** An inspection is `square`, and has row 1, positions 1 to 9, with `worn_at` 20, `plug_at` 60 and
`plug_limit` 1. Read (1,2), (1,5) and (1,8) at 80. Approve (1,5) and (1,8), and confirm the inlet of
(1,2). Then send `POST …/plug-limit` with `{"plug_limit":0}`.

**Right answer.** A 409 whose message gives 1. README.md says that it "gives the lowest limit that's
possible", and 1 is both the limit in force and accepted if it's sent.

**What it did.** "A half-plugged tube would be beyond a limit under 3." Limits of 1 and then 2 both got
200 straight afterwards. An engineer who wanted a lower limit, and goes by the message, triples it.

### For the owner to decide
Each of these was seen, and follows from NOTES.md or from the server library.
1. **A lower limit can lose track of a plug that's already in.** With a limit of 1, a crew takes the job
   for (1,2). The limit goes to 0 before they confirm. Their confirmation gets `needs_approval`, and isn't
   stored. Sign-off with `defer` is then accepted, and the next shutdown queues the tube for probing,
   with no sign of the plug. The reply to the engineer doesn't say which jobs were withdrawn, or that any
   were, though README.md has them tell the crews. Should it?
2. **A limit that's too high can't always be corrected.** With a limit of 50 and four tubes plugged at the
   inlet only, a limit of 2 is refused, and those tubes can't be approved (`not_awaiting`). The limit
   stays at 50, and the next condemned tube was cleared under it. The engineer can go down to 4, but no
   further until the four are finished. This is the open question in NOTES.md.
3. **Raising a limit and putting it back isn't harmless once tubes are approved.** With a limit of 1, one
   tube cleared under it and one approved, going to 10 and back to 1 withdrew the first tube's jobs. In
   the bug's input, where that tube is half plugged, going to 2 is accepted and going back to 1 is refused.
4. **A lower limit goes by time, and not by wear.** It sent a holed tube (100%) back to wait, and kept the
   jobs of one at 60% that was read earlier.
5. **A repeat doesn't always get its first reply,** though NOTES.md says so with no exception. With the same
   `Idempotency-Key`, `POST /people` got 409 `already_done`. So did a reading that queued about 66,000
   tubes, though not one that queued 39,501. Neither was done twice. By `stet doc IDEMPOTENCY`, a key also
   lasts only a day, so a later repeat of an old limit would replace a newer one. I didn't try that.
6. **Data from before 010625a can break rule 4.** In those builds a retest freed room and gave it to no
   tube. Opened by today's build, three tubes went on waiting beside that room, and a newly condemned one
   took it ahead of them. This matters only if such an inspection is still under way.

### What I tried, on the built server
- 120 random series of four shutdowns, about 20,000 steps, against a model of my own from README.md and
  NOTES.md. They had all three patterns, gaps, old plugs, the highest row numbers, readings on each
  threshold, retests, approvals and new limits. Tubes, queue, clusters, counts and tubes at risk agreed.
- 100,000 tubes, all condemned: moving the limit across them, approving them, a retest, and twelve large
  reads at once. Also 25,000 clusters, and one reading that reaches the whole sheet. None took over 2 s.
- Eight callers reading, plugging and changing the limit at once, through five kills. Every accepted
  reading and plug was kept, and the limit held.
- Data from three older builds, which opened unchanged and could be signed off and followed. A linked data
  folder worked. A second server on the same data, and a journal that was cut short, were refused.
- A stranger, a technician and a disabled engineer changing the limit; an admin disabling themselves under
  other spellings of their id; keys reused across people, inspections and a restart; odd numbers, names
  and paths; and one list's cursor on another.
