# Notes

## Open questions
None.

## Rules that must always hold
The comments in src/safeguards.stet cite these by number.

**An inspection's terms**

1. An inspection is never deleted, and its layout and terms never change, apart from the limit.
2. Only an engineer changes the limit, and the inspection shows the latest one that was accepted, with who
   sent it. That change alters no reading and no other inspection.

**The search**

3. Two technicians never hold the same tube, and only the one who holds it reports on it. A reading never
   takes another tube away from its holder.
4. No tube next to damage is forgotten: it's queued, claimed or tested. That includes the tubes beyond an
   old plug, so every open cluster's edge is queued or claimed. None of that edge has the reason
   `follow_up`, or `sample` unless a build from before that rule began the inspection.
5. A cluster is closed only when every tube that borders it has tested sound.

**Readings and plugs**

6. Each of the worst tubes gets a plugging job at both ends, and no other tube gets one.
7. A reading or a plug that was accepted is never lost. A reading that's struck out stays on record.
8. A tube counts as plugged only when both ends are confirmed at the same row and position. Each end takes
   a request of its own, and is signed by its sender.

**The limit and the line**

9. No tube is plugged beyond the limit until an engineer approves it, and none waits for approval while
   the limit has room. Only an engineer takes an approval back.
10. Condemned tubes stand in one line, as their readings were accepted, whatever the clock says. Room that's
    freed goes at once to the first that wait. A lower limit sends back the last of those that can go back,
    and its reply names exactly those.

**From one shutdown to the next**

11. A signed-off inspection's tubes, readings and report never change, and none of its tubes is held or
    half plugged.
12. The next inspection has the previous one's layout. Its old plugs are exactly that one's old plugs and
    its tubes confirmed at both ends.
13. No worn tube, unplugged condemned tube, untested edge or tube that's at risk within the next
    inspection's `months` is lost between shutdowns. It's queued in each later inspection until it's read.

**Accounts**

14. There's always an admin who isn't disabled, even if two try to disable each other at once.

## Other rules

**People**
- One server serves one station. Everyone who's signed in sees every inspection, and any engineer may act on
  any of them, even to approve plugging beyond a limit that they set.
- Any admin may disable anyone else, including the admin from the settings. Disabling yourself gets 403.
- A disabled account stays disabled, even after a restart with the same settings. It stays listed, and what
  it signed stands, as do the accounts that it added. Its runs stay held until an engineer releases them.
- Logging out ends one session, and a change of password ends all the older ones. A lost password can't be
  reset.

**Inspections and layouts**
- Inspections are listed newest first. Nothing limits their number, and the largest takes about 4 MB of
  memory for good, or up to about 20 MB with earlier readings. A full server refuses new data until it's
  given more memory.
- Rows and positions run from 1 to 10,000, and a tube has the same numbers at both ends.
- A gap in the layout, such as a steam lane, ends a search and a cluster just as the rim of the sheet does.
- An old plug can't be tested. If it touches a cluster it becomes part of it, and the search goes on around
  it. By itself it starts no cluster.
- A well-formed request gets 404 `not_found` if its inspection is unknown, and a write gets `signed_off` if
  that's signed off, whatever tubes or run it names. A signed-off inspection still shows its queue.

**The queue**
- The queue serves `retest` tubes, then `widening`, `follow_up` and `sample`, each by row and position.
- A sample skips tubes that are already queued, claimed, tested or plugged. A sample or an approval that
  names a tube outside the layout is refused whole. Either may name a tube twice, or none at all.
- A reading of damage gives the reason `widening` to the `sample` and `follow_up` tubes that it reaches, even
  held ones, and nothing else changes a queued tube's reason. Its `queued` lists only those that were
  untested.
- A run is a queued tube and those connected to it through queued neighbors, so a lone sample tube is a run
  of one. A technician may hold several runs, and a run doesn't expire. A reading that's sent after its run
  was released gets `not_held`, and isn't stored.

**Retests**
- A retest withdraws the tube's reading, plugging jobs and approval, but not the jobs that it made for its
  neighbors. It's refused once either end is plugged. Retests are listed oldest first.
- It passes room under the limit to one tube at most. If the retested tube is condemned again, it joins the
  back of the line.
- A tube isn't damage while it awaits a retest. If it was a cluster by itself, the report shows no open
  cluster until it's read again.

**Plugs and the limit**
- Plugging jobs aren't claimed, and one person may confirm both ends. A confirmation is final, even one that
  was made by mistake.
- A plug is refused as `wrong_tube` if its tube isn't condemned, and as `needs_approval` if it waits, even
  when a retest or a lower limit has only just withdrawn the job. If the crew leaves it in, no report shows it.
- An approval that names a tube that isn't waiting is refused whole, so a half-plugged tube can't be approved.
- A tube that goes back to wait keeps its place in the line, however badly it's worn.
- A limit may be below the tubes that are already plugged or approved. Sending the same limit again withdraws
  no job, but raising it and putting it back may withdraw some, or be refused.
- No record is kept of an approval that's taken back, or of any limit but the latest. An old plug has no
  approval to take back, so it gets `not_approved`.
- Capacity lost is the share of tubes that are plugged, old plugs included. A blocked or half-plugged tube
  counts only in the forecast.

**Wear**
- A tube that was worn is followed up even if the new `worn_at` is above its wall loss.
- A tube whose wall loss has fallen or stayed the same has a rate, so it's neither at risk nor `unrated`.

**Data from older builds**
- Readings from before they were numbered come first in the line, by `at`, and then by row and position.
- A sample tube that was left beside damage moves up only when a new reading reaches it. It's on an untested
  edge, so at sign-off it's left over all the same.
- Room that an older build's retest gave to no tube stays unused until the next retest, new limit or taking
  back of an approval. Until then, a newly condemned tube takes it ahead of those that wait.
