# Condenser Tube Testing

A power station's condenser holds thousands of cooling tubes, and a short shutdown leaves time to probe
only some. This HTTP service keeps the queue of tubes to test. An engineer loads the layout and a
sample, and technicians claim runs of neighboring tubes and report what they find. Each bad reading
queues the tubes around it, until the damage is ringed by sound ones. The worst tubes get a plugging job
at each end. Once a shutdown's inspection is signed off, the next begins from what it found.

[SPEC.md](SPEC.md) is the owner's brief, [NOTES.md](NOTES.md) has the finer rules, and
[AGENTS.md](AGENTS.md) is a guide to the code.

## Running an inspection

Build the server and start it. The first admin comes from its settings, and adds everyone else.

    stet build
    ADMIN_NAME=root ADMIN_PASSWORD='a long password' tmp/main

It listens on `HOST` and `PORT` (127.0.0.1:8080), and keeps its data in the folder `DATA` (data/). In a
second terminal, these commands take one tube from the sample to plugged:

```sh
field() { python3 -c "import json, sys; print(json.load(sys.stdin)['$1'])"; }
TOKEN=$(curl -s 127.0.0.1:8080/login --json '{"name":"root","password":"a long password"}' | field token)
api() { curl -s -w '\n' -H "Authorization: Bearer $TOKEN" "127.0.0.1:8080$@"; }

UNIT=/inspections/$(api /inspections --json '{
  "name": "Unit 2, spring shutdown",
  "pattern": "even_rows_shifted",
  "thresholds": {"worn_at": 20, "plug_at": 60},
  "plug_limit": 5,
  "layout": [{"row":1,"first":1,"last":40}, {"row":2,"first":1,"last":40}, {"row":3,"first":3,"last":22}],
  "plugged_earlier": [{"row":1,"position":30}]
}' | field id)
api $UNIT/sample --json '{"tubes":[{"row":2,"position":7}]}'
api $UNIT/runs --json '{}'
api $UNIT/readings --json '{"row":2,"position":7,"wall_loss":72}'  # queues its six neighbors
api $UNIT/plugs --json '{"row":2,"position":7,"end":"inlet"}'
api $UNIT/plugs --json '{"row":2,"position":7,"end":"outlet"}'
api $UNIT/clusters                                                 # one, still open
api $UNIT/report                                                   # 2% of capacity lost
```

Wall loss is a whole percentage. A tube is *worn* from `worn_at`, and *condemned* from `plug_at` or if it's
blocked. Both count as *damage*, and a connected patch of damage is a *cluster*. A condemned tube is
*cleared* for plugging if `plug_limit`, a number of tubes, has room for it. Otherwise it *waits* until room
or an engineer's approval clears it. Old plugs and all cleared tubes, plugged or not, count against the limit.

A `pattern` is `square`, with eight neighbors to a tube, or triangular, with six. For the latter,
`even_rows_shifted` or `odd_rows_shifted` says which rows sit half a tube toward the higher positions.

## From one shutdown to the next

```sh
api $UNIT/sign-off --json '{"defer":true}'  # leaves the six neighbors for next time
NEXT=/inspections/$(api $UNIT/next --json '{
  "name": "Unit 2, fall shutdown", "thresholds": {"worn_at": 20, "plug_at": 60}, "plug_limit": 5, "months": 18
}' | field id)
api $NEXT/queue                             # the six, as follow_up
api "$NEXT/at-risk?months=24"
```

Sign-off is refused as `unfinished` while a tube is `claimed`, `to_plug` or `half_plugged`. Without
`defer`, it's refused as `work_left` while a tube is *left over*: awaiting approval, on a cluster's
untested edge, or queued for any reason but `sample`. Afterwards all work on it gets `signed_off`.

A signed-off inspection can have one next, which shows its id as `previous`. `months` is the time in
service between them, 0 to 600. Plugged tubes become `plugged_earlier`. Any other is queued as
`follow_up` if it was worn or left over, if its earlier wall loss reaches the new `worn_at`, or if the
signed-off inspection's `at-risk` lists it for these `months`, which goes by that inspection's `plug_at`.
With `months` 0, no tube is at risk. The rest are `untested`. A tube's `earlier` is its latest reading in
the inspections that led to this one, apart from any that was struck out, with the id of the
`inspection` that took it.

A sound or worn tube's rate is the wall that it has lost since its earlier reading, over all the months
between. It's at risk if N more months at that rate, rounded up, reach `plug_at`. It has no rate if its
earlier reading is missing or a blockage, or no months lie between, and `unrated` counts the worn tubes
with none. The list condemns no tube.

## Mistakes that it won't catch

- **A position is a column of the whole sheet.** Convert drawings that number each row from 1, or the search
  goes to the wrong neighbors.
- **A mistyped `plugged_earlier` is passed on for good.** The live tube can't be sampled or retested, and
  every `next` has it as plugged. The only cure is to load the layout afresh, with no earlier readings.
- **One low reading passes a tube that was holed last time.** If it was left unplugged at 100 and now
  reads 10, it's `sound`, with no warning, and isn't at risk or followed up again. Compare each follow-up's
  reading with its `earlier`, and order a retest if the wall seems to have grown back.
- **Check a `next` before you send it.** Only its `plug_limit` can be corrected, and there's no second `next`,
  so wrong `months` skew every rate that spans them.
- **Following up tubes at risk looks only one shutdown ahead.** A sound tube that will last these `months`
  isn't queued, and no later `next` projects its wear unless it's read again. To catch such tubes, ask the
  signed-off inspection's `at-risk` for more months, and sample them.

## Routes

An engineer may do all that a technician may, and an admin all that an engineer may. `…` stands for
`/inspections/:id`.

| Route | Who | What it does |
|-|-|-|
| `POST /login`, `GET /healthz` | anyone | `{name, password}` gives a bearer token, and the name of your `role` |
| `POST /logout`, `PUT /me/password` | technician | The second takes `{old_password, password}`, and replies as a login does |
| `POST /people`, `DELETE /people/:id` | admin | Adds `{name, password, role}`, or disables anyone else's account |
| `GET /people` ¹ | technician | The names behind the ids that sign readings and plugs |
| `POST /inspections` | engineer | Loads a layout of up to 100,000 tubes |
| `GET /inspections` ¹, `GET …` | technician | Inspections and their terms |
| `GET …/tubes?status=` ¹, `GET …/tubes/:row/:position` | technician | Tubes, with their runs, readings and plugs |
| `POST …/sample` | engineer | Queues `{tubes}`, at any time |
| `GET …/queue` ¹ | technician | The unclaimed tubes, most urgent first |
| `POST …/runs` | technician | Claims a run. `max_tubes` (20, up to 500) and a `start` tube are optional |
| `DELETE …/runs/:run` | its holder, or an engineer | Puts its unreported tubes back |
| `POST …/readings` | the tube's holder | `{row, position}`, with `wall_loss` or `"blocked": true` |
| `POST …/retests` | engineer | Strikes out the reading at `{row, position}`, and queues the tube |
| `GET …/retests` ¹ | technician | The readings that were struck out |
| `GET …/plug-jobs?end=` | technician | The ends to plug, half-plugged tubes first |
| `POST …/plugs` | technician | Confirms `{row, position, end}`, as read off the tube sheet |
| `POST …/approvals` | engineer | Approves `{tubes}` that are beyond the limit |
| `DELETE …/approvals/:row/:position` | engineer | Takes back a tube's approval, and replies with the tube |
| `POST …/plug-limit` | engineer | Changes the limit to `{plug_limit}`, and names the tubes whose jobs are `withdrawn` |
| `GET …/clusters` | technician | Each cluster's tubes and untested edge, and whether it's closed |
| `GET …/report` | technician | Counts, and the capacity lost now and once every condemned tube is plugged |
| `POST …/sign-off` | engineer | Ends the inspection for good. `defer` is optional |
| `POST …/next` | engineer | Begins the next inspection, given `{name, thresholds, plug_limit, months}` |
| `GET …/at-risk?months=` | technician | The tubes that won't last another 1 to 600 months, highest `projected_loss` first |

¹ These come in pages. Pass each reply's `next` as `from`, until it's null. A page has 200 items, or a
`limit` of 1 to 1,000.

A tube's status is `untested`, `queued`, `claimed`, `sound`, `worn`, `awaiting_approval`, `to_plug`,
`half_plugged`, `plugged` or `plugged_earlier`. A refusal is `{error, message}`.

### Repeating a write

If a write gets no reply, it may still have been saved. Send each with an `Idempotency-Key` header of its
own, and a repeat gets the first reply and isn't done again. That has limits:
- **A key lasts a day,** and a later repeat is a new write. So a late repeat of an old limit replaces a
  newer one.
- A repeat gets 409 `already_done` in place of the first reply if it adds a person, or if that reply was
  over 1 MiB, as it is when `queued` or `withdrawn` lists some 40,000 tubes.
- A different request from the same person under a used key gets 409 `key_reused`.
- A key does nothing for a login, a logout or a change of password.

## Changing the limit, and taking back an approval

```sh
api $NEXT/plug-limit --json '{"plug_limit":8}'
```

Until sign-off, an engineer may set the limit to anything from 0 to 100,000, and the inspection shows the
latest change as `limit_changed: {by, at}`. The new limit applies at once, even to condemned tubes:
- If it has room, the tubes that have waited longest become `to_plug`.
- If it's lower, unapproved `to_plug` tubes beyond it go back to `awaiting_approval`, the last condemned
  first. Their jobs are withdrawn, so tell the plugging crews. The reply is the inspection along with
  `withdrawn`, which lists all those tubes as `{row, position}`, in that order.
- Plugs and approvals stand. A half-plugged tube can't go back to wait, so a lower limit that would leave an
  unapproved one beyond it is refused as `half_plugged`. The message gives the lowest limit that would be
  accepted at that moment, which is never above the one in force.

If there's no time to plug an approved tube, any engineer may send `DELETE …/approvals/:row/:position`.
The tube keeps its reading, and goes back to its place among the waiting tubes, so sign-off can defer
it. Any room under the limit then goes to the longest waiting. That may be this tube, which then stays
`to_plug` until the limit is lowered. The refusals, in order, are `signed_off`, `has_plug` if either end
is confirmed, and `not_approved`.

## What's proved, and what's only tested

`stet prove` checks the proofs, and `stet test --scripts` runs the tests. The proofs trust the library's
store, sign-in and JSON reader, and don't cover data that an older build saved.

What's marked **always** is proved of every change that any route saves. What's marked **proved** holds
whenever the function behind today's route returns. That the route calls it and replies with its answer is
only tested, as is which refusal comes first. That a route passes on just what was sent is proved only for
readings, plugs and a new limit.

### No damage is missed
- **Always:** Every tube beside damage, or beside old plugs that lead to it, is queued, claimed or tested.
  Only a tube's holder reports on it, and the reading is judged by the inspection's thresholds.
- **Proved:** An inspection has the tubes, pattern and thresholds that it was given. Every damaged tube is in
  exactly one cluster, which is closed only when all the tubes that border it are sound. An open cluster's
  edge is exactly the bordering tubes with no reading, and none of them is left as a `sample` or `follow_up`.
- **Only tested:** Tests cover the order of the queue, which layouts are accepted, and that runs can be
  claimed and released.

### The right tubes are plugged, at both ends
- **Always:** A change confirms at most one end of one cleared tube, in its sender's name. A plug is never
  undone. Only an engineer strikes out a reading, and it stays on record.
- **Proved:** The plugging jobs are exactly the unconfirmed ends of the cleared tubes. A tube is `plugged`
  exactly when both of its own ends are confirmed. The capacity lost counts exactly those tubes and the old
  plugs, and its forecast adds the other condemned tubes.
- **Only tested:** Tests cover the order of the jobs, and the report's `by_status` and `untested_edge`.

### The limit holds
- **Always:** No tube is cleared beyond the limit without an engineer's approval. A tube starts to wait only
  when the limit is reached, and freed room isn't left unused while one waits. Only an engineer changes the
  limit or takes back an approval, and neither loses a reading or a plug.
- **Proved:** Freed room goes to the tubes that were condemned first. A lower limit takes jobs from the last
  that can go back, and lists exactly those tubes.
- **Only tested:** Tests cover the lowest limit that a refusal names, and that a lower limit is accepted
  beside a half-plugged tube if sending others back makes room for it.

### Nothing is lost between shutdowns
- **Always:** Sign-off leaves no tube held or with a plugging job, and the inspection's terms, tubes and
  readings never change after it. The next has the same tubes, and its old plugs are exactly those that were
  plugged at both ends or earlier. Each other tube that was damaged, or queued for any reason but `sample`,
  is followed up until it's read.
- **Proved:** A next queues exactly the tubes described above, and carries on each tube's latest reading
  with all the months since. The tubes at risk are exactly the sound and worn ones whose projection reaches
  `plug_at`.
- **Only tested:** Tests cover the order of the tubes at risk, `unrated`, and that a signed-off report reads
  the same.

### Only the right people act, and their work is kept
- **Proved:** A route disables an account only after checking that its sender is an admin, and that the
  account isn't their own.
- **Only tested:** Tests show which roles count as an engineer, and who may use each route. They also show
  that a disabled account is shut out, that an admin is left when two disable each other at once, that a
  write with a key isn't done twice, and that accepted work survives crashes and disk faults.

The tests also compare whole searches, shifts and series of shutdowns with slow models. test/largest.py
runs the built server on 100,000 tubes. slow/every_tube_read.py reads every one of those several times, so it
takes minutes, and is run by hand.
