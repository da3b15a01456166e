# Notes

## Open questions
None.

## Rules that must always hold
The comments in src/safeguards.stet cite these by number.

**An inspection's terms**

1. An inspection is never deleted, and its layout and terms never change, apart from the limit.
2. Only an engineer changes the limit, and the inspection shows the latest one that was accepted, with who
   sent it. That change alters no reading and no other inspection.

**The search**

3. Two technicians never hold the same tube, and only the one who holds it reports on it. A reading never
   takes another tube away from its holder.
4. No tube next to damage is forgotten: it's queued, claimed or tested. That includes the tubes beyond an
   old plug, so every open cluster's edge is queued or claimed. None of that edge has the reason
   `follow_up`, or `sample` unless a build from before that rule began the inspection.
5. A cluster is closed only when every tube that borders it has tested sound.

**Readings and plugs**

6. Each of the worst tubes gets a plugging job at both ends, and no other tube gets one.
7. A reading or a plug that was accepted is never lost. A reading that's struck out stays on record.
8. A tube counts as plugged only when both ends are confirmed at the same row and position. Each end takes
   a request of its own, and is signed by its sender.

**The limit and the line**

9. No tube is plugged beyond the limit until an engineer approves it, and none waits for approval while
   the limit has room. Only an engineer takes an approval back.
10. Condemned tubes stand in one line, as their readings were accepted, whatever the clock says. Room that's
    freed goes at once to the first that wait. A lower limit sends back the last of those that can go back,
    and its reply names exactly those.

**From one shutdown to the next**

11. A signed-off inspection's tubes, readings and report never change, and none of its tubes is held or
    half plugged.
12. The next inspection has the previous one's layout. Its old plugs are exactly that one's old plugs and
    its tubes confirmed at both ends.
13. No worn tube, unplugged condemned tube, untested edge or tube that's at risk within the next
    inspection's `months` is lost between shutdowns. It's queued in each later inspection until it's read.

**Accounts**

14. There's always an admin who isn't disabled, even if two try to disable each other at once.

## Other rules
- One server serves one station. Everyone who's signed in sees every inspection.
- Any admin may disable anyone else, including the admin from the settings. Disabling yourself gets 403.
- A disabled account stays disabled, even after a restart with the same settings. It stays listed, and
  what it signed stands, as do the accounts that it added. Its runs stay held until an engineer
  releases them.
- A lost password can't be reset.
- An inspection can't be deleted, and only its limit can be corrected. Nothing limits their number, and
  the largest takes about 4 MB of memory for good, or up to about 20 MB with earlier readings. A full
  server refuses new data until it's given more memory.
- Rows and positions run from 1 to 10,000, and a tube has the same numbers at both ends. A position is
  a column of the whole sheet.
- Diagonal tubes border each other on a square pattern.
- The search doesn't cross a gap in the layout, such as a steam lane. A gap ends a cluster just as the
  rim of the tube sheet does.
- A sample skips tubes that are already queued, claimed, tested or plugged. A sample or an approval
  that names a tube outside the layout is refused whole, as is an approval of one that isn't waiting.
  Either may name a tube twice.
- The queue serves `retest` tubes, then `widening`, `follow_up` and `sample`, each by row and position.
- A worn or condemned reading gives the reason `widening` to every `sample` or `follow_up` tube that it
  would have queued if it were untested. A held one keeps its run and its holder, and comes back as
  `widening` if it's released. It stays so if the reading is struck out. A `retest` tube keeps its reason.
- A reading's `queued` lists only the tubes that were untested.
- A sample tube that an older build left beside damage moves up only when a new reading reaches it.
  It's on an untested edge, so at sign-off it's left over all the same.
- A run is a queued tube and those connected to it through queued neighbors, so a lone sample tube is
  a run of one. A technician may hold several runs, and a run doesn't expire.
- A blocked tube is condemned, since it can't be shown to be sound. If the blockage is cleared, an
  engineer orders a retest.
- Plugging jobs aren't claimed, and one person may confirm both ends. A confirmation is final, even
  one that was made by mistake.
- A plug that's reported in a tube that isn't condemned is refused as `wrong_tube`. It isn't stored,
  and nor is one in a tube that awaits approval. If the crew leaves it in, no report shows it.
- Any engineer approves plugging beyond the limit, tube by tube, including the one who set the limit.
- A half-plugged tube can't be approved, since its other end has to be plugged anyway.
- Any engineer may take back an approval until either end is confirmed, and no record is kept of that.
  The tube goes back to its place in the line. An old plug has no approval, so it gets `not_approved`.
- A tube counts against the limit as soon as its plugging jobs are offered. So do approved tubes and
  old plugs. Room under the limit goes to tubes in the order that they're condemned.
- Room that's freed by a retest, a higher limit or taking back an approval goes at once to the tubes
  that have waited longest. If a retested tube is condemned again, it joins the back of the line.
- Condemned tubes are in line as their readings were accepted, whatever the clock says, so their `at`
  may be out of order. Those that an older build saved come first, by `at`, and then by row and position.
- A lower limit sends unapproved `to_plug` tubes back to await approval, the last condemned first, until
  the tubes that count against it fit or none is left to send. They keep their places in the line.
- A lower limit is refused as `half_plugged` if an unapproved tube is half plugged, and the tubes that
  count still wouldn't fit. Otherwise it may be below the tubes that are already plugged or approved.
- Sending the same limit again withdraws no job, even if approvals have taken the count beyond it.
- Only the latest change to the limit is on record.
- A retest withdraws the tube's reading, plugging jobs and approval, but not the jobs that it made
  for its neighbors. It's refused once either end is plugged.
- A tube isn't damage while it awaits a retest. If it was a cluster by itself, the report shows no
  open cluster until it's read again.
- An old plug can't be tested. If it touches a cluster it becomes part of it, and the search goes on
  around it. By itself it starts no cluster.
- Capacity lost is the share of tubes that are plugged, old plugs included. A blocked or half-plugged
  tube counts only in the forecast.
- Any engineer may sign off or follow any inspection. Neither can be undone.
- A signed-off inspection still shows its queue, though nobody can claim from it. A well-formed write
  to it gets `signed_off` even if it names a tube or a run that doesn't exist, or no tubes at all.
- A write that's repeated with its `Idempotency-Key` gets its first reply, even after sign-off. A key
  lasts a day. A repeat gets `already_done` instead if it adds a person, or if the reply was over 1 MiB,
  as it is when `withdrawn` or `queued` has some 40,000 tubes.
- A tube that was worn is followed up even if the new `worn_at` is above its wall loss.
- A tube whose wall loss has fallen or stayed the same has a rate, so it's neither at risk nor `unrated`.
