# Condenser Tube Testing

An HTTP service that keeps the testing queue for a power station's condenser. Each bad reading
queues the tubes around it, ahead of the sample, until the damage is ringed by sound ones. The worst
tubes get a plugging job at each end. Once a shutdown is signed off, the next begins from what it
found. [NOTES.md](NOTES.md) has the decisions that [SPEC.md](SPEC.md) left open.

## Running it

    stet build
    ADMIN_NAME=root ADMIN_PASSWORD='a long password' tmp/main

It listens on `HOST` and `PORT` (127.0.0.1:8080), and keeps its data in the folder `DATA` (data/).
This takes one tube from the sample to plugged:

```sh
field() { python3 -c "import json, sys; print(json.load(sys.stdin)['$1'])"; }
TOKEN=$(curl -s 127.0.0.1:8080/login --json '{"name":"root","password":"a long password"}' | field token)
api() { curl -s -w '\n' -H "Authorization: Bearer $TOKEN" "127.0.0.1:8080$@"; }

UNIT=/inspections/$(api /inspections --json '{
  "name": "Unit 2, spring shutdown",
  "pattern": "even_rows_shifted",
  "thresholds": {"worn_at": 20, "plug_at": 60},
  "plug_limit": 5,
  "layout": [{"row":1,"first":1,"last":40}, {"row":2,"first":1,"last":40}, {"row":3,"first":3,"last":22}],
  "plugged_earlier": [{"row":1,"position":30}]
}' | field id)
api $UNIT/sample --json '{"tubes":[{"row":2,"position":7}]}'
api $UNIT/runs --json '{}'
api $UNIT/readings --json '{"row":2,"position":7,"wall_loss":72}'  # queues its six neighbors
api $UNIT/plugs --json '{"row":2,"position":7,"end":"inlet"}'
api $UNIT/plugs --json '{"row":2,"position":7,"end":"outlet"}'
api $UNIT/clusters                                                 # one, still open
api $UNIT/report                                                   # 2% of capacity lost
```

A `pattern` is `square` (eight neighbors), or triangular (six): `even_rows_shifted` or
`odd_rows_shifted` says which rows sit half a tube toward the higher positions. Wall loss is a whole
percentage. A tube is worn from `worn_at`, and condemned from `plug_at` or if it's blocked.
`plug_limit` is a number of tubes.

In a layout, a position is a column of the whole sheet. Drawings that number each row from 1 must be
converted, or the search goes to the wrong neighbors.

## Changing the limit

```sh
api $UNIT/plug-limit --json '{"plug_limit":8}'
```

Until sign-off, an engineer may set the limit to anything from 0 to 100,000. The inspection then shows
`limit_changed: {by, at}` for the latest change. The new limit applies at once, even to tubes that are
already condemned:
- If it has room, the tubes that have waited longest for approval become `to_plug`. That goes by the order
  in which their readings were accepted, and not by the clock.
- If it's lower, unapproved `to_plug` tubes beyond it go back to `awaiting_approval`, the last condemned
  first. Their jobs are withdrawn, so tell the plugging crews. The reply is the inspection along with
  `withdrawn`, which lists those tubes as `{row, position}`, by row and then position. It isn't paged.
- Plugs and approvals stand, and count against it. A half-plugged tube can't go back to wait, so a limit
  that would leave an unapproved one beyond it is refused as `half_plugged`. The message gives the lowest
  limit that would be accepted at that moment, which is never above the one in force.

## Taking back an approval

If there's no time to plug an approved tube, any engineer may send `DELETE …/approvals/:row/:position`.
The tube keeps its reading, and goes back to its place among the waiting tubes, so sign-off can defer
it. Any room under the limit then goes to the longest waiting. That may be this tube, which then stays
`to_plug` until the limit is lowered. The refusals, in order, are `signed_off`, `has_plug` if either end
is confirmed, and `not_approved`.

## From one shutdown to the next

```sh
api $UNIT/sign-off --json '{"defer":true}'  # leaves the six neighbors for next time
NEXT=/inspections/$(api $UNIT/next --json '{
  "name": "Unit 2, fall shutdown", "thresholds": {"worn_at": 20, "plug_at": 60}, "plug_limit": 5, "months": 18
}' | field id)
api $NEXT/queue                             # the six, as follow_up
api "$NEXT/at-risk?months=24"
```

Sign-off is refused as `unfinished` while a tube is `claimed`, `to_plug` or `half_plugged`. Without
`defer`, it's refused as `work_left` while a tube is *left over*: awaiting approval, on a cluster's
untested edge, or queued for any reason but `sample`. Afterwards all work on it gets `signed_off`.

A signed-off inspection can have one next, which shows its id as `previous`. `months` is the time in
service between them, 0 to 600. Plugged tubes become `plugged_earlier`. Any other is queued as
`follow_up` if it was worn or left over, if its earlier wall loss reaches the new `worn_at`, or if the
signed-off inspection's `at-risk` lists it for these `months`, which goes by that inspection's `plug_at`.
With `months` 0, no tube is at risk. The rest are `untested`. A tube's `earlier` is its latest reading in
the inspections that led to this one, apart from any that was struck out, with the id of the
`inspection` that took it.

**Following up tubes at risk looks only one shutdown ahead.** A sound tube that will last these `months`
isn't queued. Unless it's read again, no later `next` projects its wear, even if it won't last until then.
To catch such tubes, ask the signed-off inspection's `at-risk` for more months, and sample them.

**Check a `next` before you send it.** Only its `plug_limit` can be corrected. Its name, thresholds and
`months` stay fixed, and there's no second `next`, so wrong `months` skew every rate that spans them.

A sound or worn tube's rate is the wall that it has lost since its earlier reading, over all the months
between. It's at risk if N more months at that rate, rounded up, reach `plug_at`. It has no rate if its
earlier reading is missing or a blockage, or no months lie between, and `unrated` counts the worn tubes
with none. The list condemns no tube.

## Routes

An engineer may do all that a technician may, and an admin all that an engineer may. `…` stands for
`/inspections/:id`.

| Route | Who | What it does |
|-|-|-|
| `POST /login`, `GET /healthz` | anyone | `{name, password}` gives a bearer token, and the name of your `role` |
| `POST /logout`, `PUT /me/password` | technician | The second takes `{old_password, password}`, and replies as a login does |
| `POST /people`, `DELETE /people/:id` | admin | Adds `{name, password, role}`, or disables anyone else's account |
| `GET /people` ¹ | technician | The names behind the ids that sign readings and plugs |
| `POST /inspections` | engineer | Loads a layout of up to 100,000 tubes |
| `GET /inspections` ¹, `GET …` | technician | Inspections and their terms |
| `GET …/tubes?status=` ¹, `GET …/tubes/:row/:position` | technician | Tubes, with their runs, readings and plugs |
| `POST …/sample` | engineer | Queues `{tubes}`, at any time |
| `GET …/queue` ¹ | technician | The unclaimed tubes, most urgent first |
| `POST …/runs` | technician | Claims a run. `max_tubes` (20, up to 500) and a `start` tube are optional |
| `DELETE …/runs/:run` | its holder, or an engineer | Puts its unreported tubes back |
| `POST …/readings` | the tube's holder | `{row, position}`, with `wall_loss` or `"blocked": true` |
| `POST …/retests` | engineer | Strikes out the reading at `{row, position}`, and queues the tube |
| `GET …/retests` ¹ | technician | The readings that were struck out |
| `GET …/plug-jobs?end=` | technician | The ends to plug, half-plugged tubes first |
| `POST …/plugs` | technician | Confirms `{row, position, end}`, as read off the tube sheet |
| `POST …/approvals` | engineer | Approves `{tubes}` that are beyond the limit |
| `DELETE …/approvals/:row/:position` | engineer | Takes back a tube's approval, and replies with the tube |
| `POST …/plug-limit` | engineer | Changes the limit to `{plug_limit}`, and names the tubes whose jobs are `withdrawn` |
| `GET …/clusters` | technician | Each cluster's tubes and untested edge, and whether it's closed |
| `GET …/report` | technician | Counts, and the capacity lost now and once every condemned tube is plugged |
| `POST …/sign-off` | engineer | Ends the inspection for good. `defer` is optional |
| `POST …/next` | engineer | Begins the next inspection, given `{name, thresholds, plug_limit, months}` |
| `GET …/at-risk?months=` | technician | The tubes that won't last another 1 to 600 months, highest `projected_loss` first |

¹ In pages: pass `limit`, and each reply's `next` as `from`.

A tube's status is `untested`, `queued`, `claimed`, `sound`, `worn`, `awaiting_approval`, `to_plug`,
`half_plugged`, `plugged` or `plugged_earlier`. A refusal is `{error, message}`. Send an
`Idempotency-Key` header to make a write safe to repeat.

## How it's checked

Here, *damage* is a worn or condemned tube. A condemned tube is *cleared* once it may be plugged, either
under the limit or by approval. Until then it *waits*. Cleared tubes, plugged or not, and old plugs all
count against the limit.

**Proved of every change that a route saves,** trusting the library's store, sign-in and JSON reader:
- Every tube beside damage, or beside old plugs that lead to damage, is queued, claimed or tested. So
  the edge of every open cluster is queued or claimed. None of that edge has the reason `follow_up` or
  `sample`, except in an inspection begun by an older build, which left sample tubes in their turn.
- While a tube is queued or claimed, its reason changes only from `sample` or `follow_up` to
  `widening`, and it never goes back to `untested`.
- A held tube isn't given to someone else, only its holder reports on it, and the reading is judged
  by the inspection's thresholds.
- No tube is cleared beyond the limit without an engineer's approval. A tube starts to wait only when
  the limit is reached, and room that a change frees is never left unused while a tube waits.
- Only an engineer changes the limit, and it's stored with their id and the time. That change alters no
  other term, no reading and no other inspection.
- After a new limit, no tube waits while the limit has room. After a lower one, either the tubes that
  count against it fit, or every plugging job that's left was approved. It withdraws no approval.
- Only an engineer takes back an approval, and only from a tube with no plug. Unless that's by a retest,
  the tube keeps its reading.
- A new reading is numbered after every reading before it, and its number never changes.
- A change confirms at most one end of one tube, in its sender's name, and only on a tube that was
  already cleared. A confirmed plug or an old one is never changed or undone.
- Only an engineer strikes out a reading. The reading, its tube and the engineer go on record in the
  same change, and that record is never changed or removed.
- Only an engineer signs off, once, and not while a tube is held or has a plugging job. After that, the
  inspection's terms, tubes, readings and earlier readings never change.
- A next inspection follows a signed-off one, and has its pattern and tubes. Its old plugs are exactly
  that one's old plugs and tubes confirmed at both ends. Each other tube that was worn, condemned, or
  queued for any reason but `sample` is queued as `follow_up`, in each later inspection until it's read.

The server also **checks these before it saves a change,** though for the first it looks only at the
tubes right beside new damage. Neither the proofs nor the checks cover what an older build saved.

It's also proved that a route disables an account only after checking that the sender is an admin,
and that the account isn't their own.

**Proved of the functions that today's routes call.** These proofs cover calls that return, and work
is accepted only before sign-off. They don't show that a route calls its function, or replies with the
answer. That a route passes on just what was sent is proved for readings, plugs and a new limit, and
only tested for the rest.
- An inspection is stored with the pattern, thresholds, limit, tubes and old plugs that it's given.
- A cluster is closed only when every tube that borders it is sound. Its untested edge is exactly
  the bordering tubes that await a reading.
- A cluster is one connected patch of damaged tubes and old plugs, with some damage in it. Every
  damaged tube is in exactly one cluster, and no two clusters overlap or touch.
- A run's tubes are connected, and there are no more than were asked for. Claiming a run holds just
  the tubes that it lists, and releasing it requeues just those that it still holds.
- A sample of tubes in the layout is accepted, and none of them stays `untested`. A retest is accepted
  just when its tube has a reading and no plug, and queues it.
- An approval is accepted just when all its tubes are waiting. It clears them, and no others.
- Taking back an approval is accepted just when the tube has one, and no plug. It changes no other tube,
  except to clear one that waits, and leaves none waiting while the limit has room.
- Room that's freed by that, a retest or a new limit never goes to a tube while one that was condemned
  before it goes on waiting. That goes by the readings' numbers, or by their times among an older build's.
- A new limit lists as withdrawn exactly the tubes that lose their jobs. None of them was condemned before an
  unapproved `to_plug` tube that keeps its own.
- A new limit is stored as it was sent, and moves only tubes with no plug, between waiting and cleared.
  It's refused only if it's lower, too many tubes count against it, and an unapproved one is half plugged.
- A holder's reading is accepted, and is filed with the finding, row and position that were sent.
  Every other held tube keeps its run and its holder.
- The plugging jobs are exactly the unconfirmed ends of the cleared tubes, once each, and a plug is
  accepted just when it answers one. It lands on the inspection, row, position and end that were
  sent, and on no other.
- A tube's status is `plugged` exactly when both of its own ends are confirmed.
- The report counts the open and closed clusters, and shows none open only if no tube beside damage
  awaits a reading. Its capacity lost counts exactly the plugged tubes and old plugs, and its forecast
  adds the other condemned tubes. Each percentage is rounded up, by less than 0.001.
- A sign-off is accepted just when no tube is held or has a plugging job, and either none is left over
  or it has `defer`.
- A next is accepted just when the inspection is signed off and has no next yet. It's stored with the
  thresholds, limit and months that it's given. It queues exactly the unplugged tubes that were worn,
  left over or at risk within those months, or whose earlier wall loss reaches the new `worn_at`.
- A tube's latest reading is carried on to the next inspection, with all the months since it was taken.
- The tubes at risk are exactly the sound and worn ones that have a rate, and whose projection reaches
  `plug_at`. A projection is rounded up by less than 1, and stops at 100.

**Only tested:**
- The replies, which refusal comes first, and which layouts are accepted.
- The order of the queue, of the plugging jobs and of the tubes at risk. That a sample or follow-up tube
  away from damage keeps its turn.
- That a claim or a release is accepted. That a run begins at `start` or the most urgent tube, and takes
  as many tubes as it may.
- The order of `withdrawn`, and that an older build's readings of the same moment go by row and position.
- That a lower limit is accepted beside a half-plugged tube, if sending others back makes room for it,
  and the lowest limit that a refusal names.
- `unrated`, the report's `by_status` and `untested_edge`, and that a signed-off report reads the same.
- Which roles count as an engineer, who may release a run, and who may use the other routes.
- That a disabled account is shut out, and that an admin is left when two disable each other at once.
- That a write repeated with its key isn't done twice, and that accepted work survives crashes and disk
  faults.

Whole searches, whole shifts through the routes, and series of shutdowns and of disablings are compared
with slow models. test/largest.py runs the built server on 100,000 tubes. slow/every_tube_read.py, which
is run by hand, carries on a reading of every one, condemns them all and moves the limit across them,
and follows them all up as at risk.
