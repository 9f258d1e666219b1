# Microscope scheduler

This is an HTTP service for a lab whose researchers share microscopes. A researcher who is certified
for an imaging mode books an instrument against a grant's budget of hours, and then checks in and out.
The grant is billed for the minutes that were used, and its holder can see who used them.

Time past the booked end is called overrun, and is billed even past the budget. If it overlaps the
next person's session, those minutes are billed only to the session that ran over. Staff can correct a
check-out, which bills that instrument's sessions again and leaves a record. They can also change a
grant's budget. The data is kept in Postgres, and NOTES.md has the finer rules and the limits.

## Trying it
You need `stet`, Postgres 14 or later, `bash`, `curl` 7.82 or later, `jq` and `openssl`. Paste these
three blocks into one shell, in this folder. The first builds the server, and starts it on
127.0.0.1:8080 with a new, empty database.

```sh
export ADMIN_TOKEN=$(openssl rand -hex 16)
stet build
DATA=$(mktemp -d) kit/bin/with-database tmp/main > server.log 2>&1 &
curl -s -o /dev/null --retry 60 --retry-delay 1 --retry-connrefused 127.0.0.1:8080/healthz
```

In the second, staff add Ann and a microscope, certify her for its one mode, and give her a grant.

```sh
api() { curl -s -X "$2" "127.0.0.1:8080$3" -H "Authorization: Bearer $1" ${4:+--json "$4"}; }

api $ADMIN_TOKEN POST /people '{"name": "Ann", "role": "researcher"}' | jq -c .
ANN=$(api $ADMIN_TOKEN POST /people/2/token | jq -r .token)
api $ADMIN_TOKEN POST /instruments '{"name": "Zeiss LSM 980"}' | jq -c .
api $ADMIN_TOKEN POST /instruments/1/modes '{"name": "confocal"}' | jq -c .
api $ADMIN_TOKEN PUT /people/2/certifications/1
api $ADMIN_TOKEN POST /grants '{"name": "R01", "holder_id": 2, "budget_hours": 40}' | jq -c .
```

It prints what was added:

```text
{"id":2,"name":"Ann","role":"researcher"}
{"id":1,"name":"Zeiss LSM 980"}
{"id":1,"instrument_id":1,"name":"confocal"}
{"id":1,"name":"R01","holder_id":2,"budget_hours":40}
```

In the third, Ann books one minute and stays for two. Time is billed in whole minutes of the real
clock, so this takes about two minutes to run.

```sh
wait_until() { while [ $(date +%s) -le $1 ]; do sleep 1; done; }
start=$(( ($(date +%s) + 10) / 60 * 60 ))  # This minute, or the next if it's nearly over.
booking=$(jq -n "{mode_id: 1, grant_id: 1, starts_at: ($start | todate), ends_at: ($start + 60 | todate)}")

api $ANN POST /bookings "$booking" | jq -c '{id, status}'
wait_until $start
api $ANN POST /bookings/1/check-in | jq -c '{id, status}'
wait_until $((start + 120))
api $ANN POST /bookings/1/check-out | jq -c '{id, status, billed_minutes, overrun_minutes}'
api $ANN GET /grants/1/usage | jq -c '.lines[]'
```

She's billed for both minutes, and her grant's report shows that the second was overrun:

```text
{"id":1,"status":"booked"}
{"id":1,"status":"in_use"}
{"id":1,"status":"finished","billed_minutes":2,"overrun_minutes":1}
{"researcher_id":2,"researcher":"Ann","instrument_id":1,"instrument":"Zeiss LSM 980","used_minutes":2,"overrun_minutes":1}
```

To stop the server and its database, run `kill $!`.

## Routes
All but `GET /healthz` need `Authorization: Bearer TOKEN`. Bodies are JSON, and times are RFC 3339,
on a whole minute. A write that takes no body accepts only none or `{}`. Anything else gets 400, which
comes after a 401 and the 403 of a route for staff, and before its other refusals.

| Route | Who | Sends or returns |
|-|-|-|
| `POST /people` | staff | `name`, and `role`: `researcher` or `staff` |
| `POST /people/:id/token` | staff | Returns a new `token`, once, and ends the last one issued |
| `GET /people`, `GET /me` | anyone | |
| `POST /instruments`, `POST /instruments/:id/modes` | staff | `name` |
| `GET /instruments`, `GET /instruments/:id/modes` | anyone | |
| `GET /instruments/:id/schedule` | anyone | The slots that are taken, with no names |
| `PUT`, `DELETE /people/:id/certifications/:mode_id` | staff | |
| `GET /people/:id/certifications` | that person, staff | |
| `POST /grants` | staff | `name`, `holder_id`, `budget_hours` |
| `PUT /grants/:id/budget` | staff | `budget_hours`, which is the new total. Returns the grant |
| `GET /grants`, `GET /grants/:id/spenders` | holder, spenders, staff | |
| `PUT`, `DELETE /grants/:id/spenders/:person_id` | holder | |
| `GET /grants/:id/balance` | holder, spenders, staff | The budget, and the minutes used, reserved and available |
| `GET /grants/:id/usage` | holder, staff | `used_minutes` for each researcher on each instrument, and how many of those are `overrun_minutes` |
| `GET /grants/:id/adjustments` | holder, staff | Newest first, each time that a correction changed a finished session's minutes: `booking_id`, `made_at`, `billed_minutes_change`, `overrun_minutes_change` |
| `POST /bookings` | a certified spender | `mode_id`, `grant_id`, `starts_at`, `ends_at` |
| `GET /bookings`, `GET /bookings/:id` | researcher, holder, staff | Newest first. Filter by `grant_id`, `instrument_id` or `in_use=true` |
| `POST /bookings/:id/check-in` | researcher | |
| `POST /bookings/:id/check-out` | researcher, holder, staff | Returns `billed_minutes` and `overrun_minutes` |
| `POST /bookings/:id/cancel` | researcher, holder, staff | |
| `POST /bookings/:id/corrections` | staff | `checked_out_at`, and a `reason` of 1 to 500 characters. Returns the booking |
| `GET /bookings/:id/corrections` | researcher, holder, staff | Newest first: `made_at`, `staff_id`, `reason`, `previous_checked_out_at` unless it was in use, and `checked_out_at` |

A new `name` is 1 to 200 characters, and not all white space.

A list has up to 100 `items`. If it has a `next`, pass that as `?after=` for more.

A write that's sent again with the same `Idempotency-Key` header gets its first reply, except that
asking for a token always issues a new one. A key lasts a day, and a refusal isn't kept. So a repeat
that comes later than that, or after a refusal, is carried out as a new request.

A refusal has an `error` to read, and often a `code`. A booking's, in the order that they're tested,
are `not_a_spender` and `not_certified` (403), `empty_slot` (400), and `in_the_past`, `over_budget`
and `slot_taken` (409). A booking's `status` is `booked`, `canceled`, `missed`, `in_use` or
`finished`. An action that doesn't suit it gets 409 with that status as the code, or `too_early`.
A correction is refused with 403, 400 or 404, in that order, and then with 409: the status if the
booking was never checked in to, `out_of_range` or `unchanged`. So is a new budget, whose 409 is
`below_commitments`: the grant has used and booked too much for that cut. Its `error` gives the
lowest figure that would do, and canceling bookings can lower that.

## Running it for a lab
Build it with `stet release`, and set `ADMIN_TOKEN` and `DATABASE_URL`. If you need them, also set
`HOST`, `PORT` and `HOSTS`, which lists the names that it answers to. It creates its own tables, and any
number of copies can share them.

- `ADMIN_TOKEN` signs in the first member of staff, and only changing that setting ends it. A token
  that's issued to that person works beside it, and outlasts such a change.
- If `ADMIN_TOKEN` leaks, staff have to change it and replace every issued token too, including the
  first member of staff's, since the thief could have issued any of them.
- Restoring a backup brings back the tokens that were replaced since, so staff have to replace those again.
- Another program that writes bookings can overspend a grant unless its transactions are serializable,
  as the server's are.
- Upgrading from a build that had no corrections rebuilds an index, which took under 4 s for 50,000
  bookings. With many more, stop the old build first, since a migration may only hold it up for 5 s.

On a grant with 50,000 bookings, the routes that add them up took 10 to 130 ms, and canceling 10,000
at once took about half a second. A correction that changed one bill took about 25 ms, and one that
changed 50,000 took 15 s. Raising its budget took about 5 ms and any cut under 100 ms, even behind
2,000 corrections. NOTES.md says who may have to wait for a slow change.

### Recovering from a clock that was set forward
The service's time never runs backward by itself. So once a change has been made by a wrong clock:
1. Put the database's clock right.
2. Mend the lab's: `update lab_clock set latest = date_trunc('minute', now())`.
3. As staff, list the bookings, and find each whose `checked_in_at` or `checked_out_at` is later than
   now. Those that checked out in the minute that they checked in need nothing.
4. Correct each one, in any order. If its check-in is later than now, send that as `checked_out_at`,
   which leaves it no length. Otherwise send the time that it really ended.
5. Look at the grants' balances, and cancel bookings or raise a budget where one is overspent.

Between steps 2 and 4, a request that can't be answered because of such a session gets 409
`clock_behind` and changes nothing. Bookings can be listed, read and corrected throughout.

The recovery has these limits:
- A check-in can't be moved. So a session that began by the wrong clock is billed nothing, its booking is
  used up, and the part of its slot before the check-in stays taken, though the schedule doesn't show it.
- A session that was last corrected before step 2 keeps its slot in the same way, until its booked end
  or the wrong time at which it was closed. Correcting it again frees that.
- Bookings that seemed missed come back, even if their hours have since been booked again or cut, which
  is why step 5 is needed. If one's right was taken away meanwhile, its check-in gets 403 as a booking
  would, so cancel it.
- Bookings for the wrong dates stay until they're canceled. Cancellations, corrections and adjustments
  keep the wrong times at which they were made, so those adjustments are listed as the newest.
- If time catches up with a session before it's corrected, it counts as real, and is billed.

## What's proved, and what's only tested
`stet prove` checks the proofs, and `stet test --scripts` runs the tests, whose scripts need Python 3 and
`psql`.

### Proved
The proofs cover the server's decisions, for every input, but they can't see the database. So it's only
tested that the server reads the right rows, totals and time, and that it writes just what it decided.

- **Bookings.** A booking is saved only if the researcher is certified and may spend the grant, the slot
  has a length and isn't in the past, and the grant can cover it (src/admission.stet).
- **Checking in and canceling.** A booking can be checked in to only during its slot, and canceled only
  before the slot ends. Neither is possible once it's been started or canceled (src/lifecycle.stet).
  Withdrawing a certification or removing a spender cancels each booking that's found to need it, if it
  can still be canceled (src/bookings.stet).
- **Bills.** Each minute that an instrument is in use is billed to exactly one session, and is overrun
  only if it's past that session's booked end (src/billing.stet). Whoever pays for a shared minute has
  run over, as long as the database keeps slots apart and check-ins inside them (src/saved_sessions.stet).
- **Corrections.** A check-out can be corrected only to a different time between the check-in and when
  the session was closed (src/lifecycle.stet), and no other check-out moves (src/rebilling.stet). Every
  bill is then what it would have been if the corrected times were the real ones (src/right_bills.stet).
- **Budgets.** A cut is saved only if it covers all that the grant has used and reserved, apart from its
  overruns. After any bookings, sessions, corrections and cuts, a grant is over its budget by no more than
  its own overruns and the minutes that corrections added to it (src/budget.stet).

No route can skip these decisions. src/main.stet lists every function that may write, and the six that
save bookings and budgets are proved to be given only what the rules allow, such as the right bill.

The proofs that follow bills and budgets over time assume that `lab_clock` is never mended. If it is,
it's still proved that any session in use can be corrected to no length, and that a correction leaves
every bill right if they all were before.

### Checked by the database
Postgres refuses a write that breaks one of these, whichever program sends it (src/database/rules.stet).

- No two bookings hold one slot. The server relies on this check alone.
- Each booking and each check-in has its certification and its holder's leave.
- A booking's terms never change, and a check-in or a cancellation is never undone. A check-in is during
  its slot and a cancellation is before its end, though neither is compared with the clock.
- No two bills share a minute. Each agrees with its times, and starts when the sessions ahead of it left.
- A bill changes only along with a recorded correction, which can't move a check-out past when the session
  was closed. The database writes the adjustments itself, and lets no record be altered or removed.
- A new booking fits in its grant's budget, and a cut covers all but the overruns, by the database's own
  sums. Simultaneous writers have to be all serializable or all at read committed for that. The sum for a
  booking may also be too low while a session has a time that's later than now.

### Only tested
- **The totals.** Balances, reports, adjustments and the answers to bookings, corrections and cuts are
  compared with a minute-by-minute model, over days of random requests. No proof says that a route accepts
  all that it should, or that a refused cut names the lowest figure.
- **Who may do what.** Every route is tried as another researcher, and with a token that's replaced while
  the request arrives. Seven scenes are also played with and without something that a researcher may not
  see, and their replies have to be the same in both. That doesn't compare how long a reply takes.
- **Requests that arrive together.** Bookings, check-ins, check-outs, cancellations, corrections, cuts and
  the loss of a right or a token are raced in a sample of orders, and most also on two real servers. A slow
  change is shown not to hold up a check-in on another instrument and grant.
- **A wrong clock.** Recovering from one, and who gets `clock_behind`, are compared with a second model
  while the clock jumps and is mended.
- **Large labs.** The routes on bookings and budgets are used behind 50,000 bookings of each kind.
- **The rest.** Plain tests cover retries, names, unwanted bodies, a clock that's set back and data from
  older builds. That the other functions that write leave bookings and budgets alone is also only tested.
