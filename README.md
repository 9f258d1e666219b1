# Microscope scheduler

An HTTP service on Postgres, where certified researchers book microscope time against grant budgets.
They check in and out, and the grant is billed for the minutes that they used. An overrun is billed
even past the budget, and minutes that it shares with the next session are billed only to the one
that ran over. Staff can correct a check-out, which bills that instrument's sessions again and leaves
a record. They can also change a grant's budget. NOTES.md has the finer rules, such as those for
canceling and correcting, and the limits.

## Running it
Postgres 14 or later has to be installed. This serves on 127.0.0.1:8080, with a development database:

    export ADMIN_TOKEN=$(openssl rand -hex 16)
    stet build
    kit/bin/with-database tmp/main &

To deploy, build it with `stet release`, and set `ADMIN_TOKEN` and `DATABASE_URL`, and if you need
them `HOST`, `PORT` and `HOSTS` (the names that it answers to). It creates its own tables, and any
number of copies can share them. `ADMIN_TOKEN` signs in the first member of staff, and only changing
that setting ends it. A token that's issued to that person works beside it, and outlasts such a change.

The upgrade that adds corrections rebuilds an index on the bookings, which took under 4 s for 50,000.
With many more than that, stop the old build first, since a migration may only hold it up for 5 s.

Once it's listening, set up a lab, and have Ann use an hour that starts now:

    api() { curl -s -X "$2" "127.0.0.1:8080$3" -H "Authorization: Bearer $1" ${4:+--json "$4"}; echo; }
    at() { date -u -d "$1" +%FT%H:%M:00Z; }

    api $ADMIN_TOKEN POST /people '{"name": "Ann", "role": "researcher"}'
    ANN=$(api $ADMIN_TOKEN POST /people/2/token | jq -r .token)
    api $ADMIN_TOKEN POST /instruments '{"name": "Zeiss LSM 980"}'
    api $ADMIN_TOKEN POST /instruments/1/modes '{"name": "confocal"}'
    api $ADMIN_TOKEN PUT /people/2/certifications/1
    api $ADMIN_TOKEN POST /grants '{"name": "R01", "holder_id": 2, "budget_hours": 40}'

    slot="\"starts_at\": \"$(at now)\", \"ends_at\": \"$(at '1 hour')\""
    api $ANN POST /bookings "{\"mode_id\": 1, \"grant_id\": 1, $slot}"
    api $ANN POST /bookings/1/check-in
    api $ANN POST /bookings/1/check-out
    api $ANN GET /grants/1/usage

## Routes
All but `GET /healthz` need `Authorization: Bearer TOKEN`. Bodies are JSON, and times are RFC 3339,
on a whole minute. A write that takes no body accepts only none or `{}`. Anything else gets 400, which
comes after a 401 and the 403 of a route for staff, and before its other refusals.

| Route | Who | Sends or returns |
|-|-|-|
| `POST /people` | staff | `name`, and `role`: `researcher` or `staff` |
| `POST /people/:id/token` | staff | Returns a new `token`, once, and ends the last one issued |
| `GET /people`, `GET /me` | anyone | |
| `POST /instruments`, `POST /instruments/:id/modes` | staff | `name` |
| `GET /instruments`, `GET /instruments/:id/modes` | anyone | |
| `GET /instruments/:id/schedule` | anyone | The slots that are taken, with no names |
| `PUT`, `DELETE /people/:id/certifications/:mode_id` | staff | |
| `GET /people/:id/certifications` | that person, staff | |
| `POST /grants` | staff | `name`, `holder_id`, `budget_hours` |
| `PUT /grants/:id/budget` | staff | `budget_hours`, which is the new total. Returns the grant |
| `GET /grants`, `GET /grants/:id/spenders` | holder, spenders, staff | |
| `PUT`, `DELETE /grants/:id/spenders/:person_id` | holder | |
| `GET /grants/:id/balance` | holder, spenders, staff | The budget, and the minutes used, reserved and available |
| `GET /grants/:id/usage` | holder, staff | `used_minutes` for each researcher on each instrument, and how many of those are `overrun_minutes` |
| `GET /grants/:id/adjustments` | holder, staff | Newest first, each time that a correction changed a finished session's minutes: `booking_id`, `made_at`, `billed_minutes_change`, `overrun_minutes_change` |
| `POST /bookings` | a certified spender | `mode_id`, `grant_id`, `starts_at`, `ends_at` |
| `GET /bookings`, `GET /bookings/:id` | researcher, holder, staff | Newest first. Filter by `grant_id`, `instrument_id` or `in_use=true` |
| `POST /bookings/:id/check-in` | researcher | |
| `POST /bookings/:id/check-out` | researcher, holder, staff | Returns `billed_minutes` and `overrun_minutes` |
| `POST /bookings/:id/cancel` | researcher, holder, staff | |
| `POST /bookings/:id/corrections` | staff | `checked_out_at`, and a `reason` of 1 to 500 characters. Returns the booking |
| `GET /bookings/:id/corrections` | researcher, holder, staff | Newest first: `made_at`, `staff_id`, `reason`, `previous_checked_out_at` unless it was in use, and `checked_out_at` |

A new `name` is 1 to 200 characters, and not all white space.

A list has up to 100 `items`. If it has a `next`, pass that as `?after=` for more. A write that's
sent again with the same `Idempotency-Key` header gets its first reply, apart from a new token.

A refusal has an `error` to read, and often a `code`. A booking's, in the order that they're tested,
are `not_a_spender` and `not_certified` (403), `empty_slot` (400), and `in_the_past`, `over_budget`
and `slot_taken` (409). A booking's `status` is `booked`, `canceled`, `missed`, `in_use` or
`finished`. An action that doesn't suit it gets 409 with that status as the code, or `too_early`.
A correction is refused with 403, 400 or 404, in that order, and then with 409: the status if the
booking was never checked in to, `out_of_range` or `unchanged`. So is a new budget, whose 409 is
`below_commitments`: the grant has used and booked too much for that cut. Its `error` gives the
lowest figure that would do, and canceling bookings can lower that.

## Recovering from a clock that was set forward
The service's time never runs backward by itself. So once a change has been made by a wrong clock:
1. Put the database's clock right.
2. Mend the lab's: `update lab_clock set latest = date_trunc('minute', now())`.
3. As staff, list the bookings, and find each whose `checked_in_at` or `checked_out_at` is later than
   now. Those that checked out in the minute that they checked in need nothing.
4. Correct each one, in any order. If its check-in is later than now, send that as `checked_out_at`,
   which leaves it no length. Otherwise send the time that it really ended.
5. Look at the grants' balances, and cancel bookings or raise a budget where one is overspent.

Between steps 2 and 4, a request that can't be answered because of such a session gets 409
`clock_behind` and changes nothing. Bookings can be listed, read and corrected throughout.

Its limits:
- A check-in can't be moved. So a session that began by the wrong clock is billed nothing, its booking is
  used up, and the part of its slot before the check-in stays taken, though the schedule doesn't show it.
- A session that was last corrected before step 2 keeps its slot in the same way, until its booked end
  or the wrong time at which it was closed. Correcting it again frees that.
- Bookings that seemed missed come back, even if their hours have since been booked again or cut, which
  is why step 5 is needed. If one's right was taken away meanwhile, its check-in gets 403 as a booking
  would, so cancel it.
- Bookings for the wrong dates stay until they're canceled. Cancellations, corrections and adjustments
  keep the wrong times at which they were made, so those adjustments are listed as the newest.
- If time catches up with a session before it's corrected, it counts as real, and is billed.

## What's proved, checked and tested
**Proved.** No proof sees the database. Each rule below is proved of the rights, totals, sessions and
time that the server read, and of what it passes to the function that saves. These are only tested:
- that it reads the right ones, and that each of those functions writes just what it was given
- that a route accepts everything that its rule allows

The rules about whole histories, in src/history.stet, take it that `lab_clock` is never mended.

The rules:
- **Booking.** A request passes the rule exactly when the researcher is certified and may spend the
  grant, the slot has a length and isn't in the past, and it fits in the budget beside what's used
  and reserved (src/admission.stet). A booking is saved only after it passes, in the same transaction
  (src/main.stet). Whether the slot is free is left to the database.
- **Staying within a budget.** An accepted booking leaves its grant within its budget. After any
  bookings, cancellations, sessions, corrections and changes of budget, what a grant has used and
  reserved is over its budget by no more than its own overruns plus the minutes that corrections
  added to its sessions (src/budget.stet).
- **Cutting a budget.** A cut is saved only if it covers all that the grant has used and reserved but
  its overruns, by its balance and report in the same transaction (src/main.stet). The check reads
  nothing else but the time (src/grants.stet), and its formula for the hours that are needed is exact
  (src/admission.stet). That a refusal names the lowest figure is only tested.
- **Bills.** Each minute that an instrument is in use is billed to exactly one session. A session's
  overrun is its billed minutes past the booked end. A bill stays right however long the other
  sessions then go on (src/billing.stet), and a check-out saves that bill (src/main.stet).
- **Handovers.** Whoever pays for a minute that two sessions share has run over (src/saved_sessions.stet).
  That relies on the database's checks that slots don't overlap, and that a check-in is during its slot.
- **Corrections.** A check-out can be corrected only to a different time, from the check-in to when
  the session was really closed, and those bounds never move unless that close is later than now. The
  rule lets any session in use be corrected to no length (src/lifecycle.stet). A correction moves
  no other check-out (src/rebilling.stet). After any corrections, every finished session has the bill
  that it would have had if the corrected times had been the real ones (src/right_bills.stet).
- **A mended clock.** If every saved bill was right before a correction, each is right after it, even
  with sessions that are later than now (src/right_bills.stet). That check-ins and check-outs keep them right
  while there are such sessions is checked by the database, and tested.
- **Checking in and canceling.** A booking can be checked in to only during its slot, and canceled
  only before the slot ends. Neither is possible once it's been started or canceled
  (src/lifecycle.stet). Withdrawing a certification or removing a spender cancels every booking that
  needed it and can still be canceled (src/bookings.stet). Finding those bookings is only tested.

Six functions save bookings and budgets, and the rules for saving hold whichever route calls them.
src/main.stet lists every function that may write, and the proof fails if there's another. That the
rest of that list leave bookings and budgets alone is only tested.

**Checked by the database at run time,** whichever program writes (src/database.stet):
- No two bookings hold one slot, and each booking and check-in has its certification and its
  holder's leave.
- A new booking fits in its grant's budget at the lab's time, by a second sum of the saved bookings,
  and no cut leaves a grant over by more than its overruns. That holds for simultaneous writers if all
  are serializable, as the server is, or all are at read committed, but not for a mix. While a session
  has a time that's later than now, the sum for a new booking may come out too low.
- No two bills share a minute. Each starts just when the sessions ahead of it had left, and agrees
  with its times.
- A bill or a check-out changes only in a transaction that records a correction, and a check-out
  never moves past when the session was really closed. The database writes an adjustment for each
  change to a finished session's minutes, and refuses any other. No correction or adjustment is
  altered or removed. That only staff make corrections is left to the server.
- A booking's terms never change, and a check-in or a cancellation is never undone. A check-in is
  during its slot, and a cancellation is before its end. The database doesn't compare those times
  with the clock.

**Only tested:**
- The balance, the holder's report, the adjustments and which cuts are refused, against a
  minute-by-minute model over days of random requests, corrections and changes of budget.
- Who may see and change what. Each route is tried as another researcher. Seven scenes are also
  played with and without something that one researcher may not see, and each of their replies and
  refusals has to be the same in both. That doesn't compare how long a reply takes.
- Requests that arrive together: two bookings, two check-outs, a booking and the loss of a right,
  a check-in against a cancellation, the loss of a right or the last session's check-out, a
  correction against a check-in, a check-out or another correction, and a cut against a booking or
  another budget. Each is simulated in a sample of orders, and a script races bookings, check-ins,
  cancellations, check-outs, corrections and cuts on two real copies of the server.
- That a slow change doesn't hold up a check-in on another instrument and grant. Each kind is stalled
  in a simulation, and a script checks in while 50,000 bookings are being canceled.
- That every route refuses a token that was replaced while the request was arriving, and that a
  token can't renew itself in a race with its replacement.
- Recovering from a clock that was set forward, and who gets `clock_behind`, against a minute-by-minute
  model over random sessions and corrections while the clock jumps and is mended.
- That every write refuses a body that it has no use for, and that a new name can't be blank.
- Retries, a clock that's set back, and correcting a session or changing a budget from before the
  upgrade that allowed it.
- That the routes on bookings and budgets still work after 50,000 bookings have piled up, whether they
  were left open, finished, left early, missed or canceled. Behind the finished ones, each correction
  there changes 4,000 bills.

On a grant with 50,000 bookings, the routes that add them up took 10 to 130 ms, and canceling 10,000
at once took about half a second. A correction that changed one bill took about 25 ms, and one that
changed 50,000 took 15 s. Raising its budget took about 5 ms and any cut under 100 ms, even behind
2,000 corrections. NOTES.md says who may have to wait for a slow change.
