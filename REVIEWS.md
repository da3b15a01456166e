# Reviews

## 2027-01-08, of 1f82730
One small bug. I found no lost data, panic or slow request. Tubes below are (row, position).

### Bug: the `half_plugged` refusal names the wrong lowest limit once tubes are approved
**Input.** An inspection is `square`, and has row 1, positions 1 to 9, with `worn_at` 20, `plug_at` 60 and
`plug_limit` 1. Read (1,2), (1,5) and (1,8) at 80. Approve (1,5) and (1,8), and confirm the inlet of
(1,2). Then send `POST …/plug-limit` with `{"plug_limit":0}`.

**Right answer.** A 409 whose message gives 1. README.md says that it "gives the lowest limit that's
possible", and 1 is both the limit in force and accepted if it's sent.

**What it did.** "A half-plugged tube would be beyond a limit under 3." Limits of 1 and then 2 both got
200 straight afterwards. An engineer who wanted a lower limit, and goes by the message, triples it.

### For the owner to decide
Each of these was seen, and follows from NOTES.md or from the server library.
1. **A lower limit can lose track of a plug that's already in.** With a limit of 1, a crew takes the job
   for (1,2). The limit goes to 0 before they confirm. Their confirmation gets `needs_approval`, and isn't
   stored. Sign-off with `defer` is then accepted, and the next shutdown queues the tube for probing,
   with no sign of the plug. The reply to the engineer doesn't say which jobs were withdrawn, or that any
   were, though README.md has them tell the crews. Should it?
2. **A limit that's too high can't always be corrected.** With a limit of 50 and four tubes plugged at the
   inlet only, a limit of 2 is refused, and those tubes can't be approved (`not_awaiting`). The limit
   stays at 50, and the next condemned tube was cleared under it. The engineer can go down to 4, but no
   further until the four are finished. This is the open question in NOTES.md.
3. **Raising a limit and putting it back isn't harmless once tubes are approved.** With a limit of 1, one
   tube cleared under it and one approved, going to 10 and back to 1 withdrew the first tube's jobs. In
   the bug's input, where that tube is half plugged, going to 2 is accepted and going back to 1 is refused.
4. **A lower limit goes by time, and not by wear.** It sent a holed tube (100%) back to wait, and kept the
   jobs of one at 60% that was read earlier.
5. **A repeat doesn't always get its first reply,** though NOTES.md says so with no exception. With the same
   `Idempotency-Key`, `POST /people` got 409 `already_done`. So did a reading that queued about 66,000
   tubes, though not one that queued 39,501. Neither was done twice. By `stet doc IDEMPOTENCY`, a key also
   lasts only a day, so a later repeat of an old limit would replace a newer one. I didn't try that.
6. **Data from before 010625a can break rule 4.** In those builds a retest freed room and gave it to no
   tube. Opened by today's build, three tubes went on waiting beside that room, and a newly condemned one
   took it ahead of them. This matters only if such an inspection is still under way.

### What I tried, on the built server
- 120 random series of four shutdowns, about 20,000 steps, against a model of my own from README.md and
  NOTES.md. They had all three patterns, gaps, old plugs, the highest row numbers, readings on each
  threshold, retests, approvals and new limits. Tubes, queue, clusters, counts and tubes at risk agreed.
- 100,000 tubes, all condemned: moving the limit across them, approving them, a retest, and twelve large
  reads at once. Also 25,000 clusters, and one reading that reaches the whole sheet. None took over 2 s.
- Eight callers reading, plugging and changing the limit at once, through five kills. Every accepted
  reading and plug was kept, and the limit held.
- Data from three older builds, which opened unchanged and could be signed off and followed. A linked data
  folder worked. A second server on the same data, and a journal that was cut short, were refused.
- A stranger, a technician and a disabled engineer changing the limit; an admin disabling themselves under
  other spellings of their id; keys reused across people, inspections and a restart; odd numbers, names
  and paths; and one list's cursor on another.

## 2027-01-08, of 4becb99
A second look at the same code, where the review above didn't go. I found no new bug, and its bug is
still open.

### For the owner to decide
Each of these was seen, and follows from a ticket, NOTES.md or the server library. Unless it says
otherwise, an inspection has row 1, positions 1 to 9, with `worn_at` 20 and `plug_at` 60.

7. **An approval can be taken back only by striking out a true reading.** Tube (1,5) reads 10 in one
   shutdown and 95 in the next, and is approved, but there's no time to plug it. Sign-off is refused as
   `unfinished`, even with `defer` and a limit of 0. A retest is the only way out. The shutdown after that
   does queue the tube, but shows its `earlier` wall loss as 10, with no sign of the 95.
8. **A tube that's at risk isn't followed up if it's still sound.** One that went from 0 to 19 in 6 months
   is listed as reaching 76 in 18 more. In a `next` 18 months later it's `untested`, the queue and the
   at-risk list are empty, and sign-off needs no `defer`. The engineer has to sample it by hand.
9. **One low reading clears a tube that was holed, with no warning.** It reads 100, awaits approval and is
   deferred. In the next shutdown it reads 10, as a dropped digit or the wrong tube would give. It's
   `sound`, and neither at risk nor `unrated`. In the shutdown after that it's `untested`, with `earlier` 10.
10. **A repeat after a day undoes a later limit,** as item 5 guessed. Eve sets 5 with a key, and fay sets 0.
    Eve's repeat changed nothing after 23 hours. After 25 it set 5 again, and cleared a waiting tube for
    plugging. Neither README.md nor NOTES.md says that a key expires.
11. **"The last condemned first" goes by the clock.** With a limit of 2, condemn (1,8) and then (1,2), and
    lower the limit to 1. In 4 of 100 tries, both readings got the same millisecond, though each waited for
    its reply, and (1,8) lost its jobs. NOTES.md gives that tie-break only for freed room. Setting the clock
    back five minutes between two readings also swapped their places, for a higher limit and a lower one.
12. **A retest or a release can discard work that's been done,** as a lower limit can in item 1. A plug that's
    confirmed just after a retest gets `wrong_tube`, and its room has gone to another tube. A reading of 100
    that's sent just after an engineer releases its run gets `not_held`. If that tube was in the sample,
    sign-off needs no `defer`, and the next shutdown doesn't queue it.
13. **A mistyped `plugged_earlier` is passed on for good.** The live tube can't be sampled or retested, and
    each `next` has it as plugged. Loading the layout afresh is the only cure, and has no earlier readings.

### What I tried
Item 10 and the clock in item 11 were tried in a simulation of the server, and the rest on the built one.
- Filling 128 MB and 256 MB of memory, and a limit on file size in place of a full disk. New data got 507,
  reports went on, and the server restarted and recovered once it had room. With 128 MB, even an empty server
  refused a layout of 100,000 tubes. Writes got 503 once the data folder was replaced under it.
- Writes whose sender was disabled, or changed their password, while the body was on its way. A login or a
  new password racing a disabling, and four admins disabling each other in a ring. Nobody got back in, and
  an admin was always left.
- 200 races among two confirmations of one end, a retest, an approval, a reading and a release. Also eight
  kills during or just after a `next` of 100,000 tubes, each followed by a repeat, which left one whole next.
- 100,000 clusters of one tube, carried through 26 more shutdowns and a restart, and readings beside 50,000
  connected old plugs. No request took much over 3 s alone. Fifty large reads at once took 13 s in all.
- Every paged list at several page sizes, and 9,000 damaged cursors. A cursor or a filter's name that isn't
  recognized is ignored, so `from=null` gives the first page again.
- Repeated and misspelled fields, odd numbers, long ids, names that look alike, a stranger on every read,
  every write after sign-off, and README.md's examples as they're written.
