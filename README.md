# Microscope scheduler

An HTTP service on Postgres, where certified researchers book microscope time against grant budgets.
They check in and out, and the grant is billed for the minutes that they used. An overrun is billed
even past the budget, and minutes that it shares with the next session are billed only to the one
that ran over. NOTES.md has the open questions, and the finer rules, such as those for canceling.

## Running it
Postgres 14 or later has to be installed. This serves on 127.0.0.1:8080, with a development database:

    export ADMIN_TOKEN=$(openssl rand -hex 16)
    stet build
    kit/bin/with-database tmp/main &

To deploy, build it with `stet release`, and set `ADMIN_TOKEN` and `DATABASE_URL`, and if you need
them `HOST`, `PORT` and `HOSTS` (the names that it answers to). It creates its own tables, and any
number of copies can share them. `ADMIN_TOKEN` signs in the first member of staff.

Once it's listening, set up a lab, and have Ann use an hour that starts now:

    api() { curl -s -X "$2" "127.0.0.1:8080$3" -H "Authorization: Bearer $1" ${4:+--json "$4"}; echo; }
    at() { date -u -d "$1" +%FT%H:%M:00Z; }

    api $ADMIN_TOKEN POST /people '{"name": "Ann", "role": "researcher"}'
    ANN=$(api $ADMIN_TOKEN POST /people/2/token | jq -r .token)
    api $ADMIN_TOKEN POST /instruments '{"name": "Zeiss LSM 980"}'
    api $ADMIN_TOKEN POST /instruments/1/modes '{"name": "confocal"}'
    api $ADMIN_TOKEN PUT /people/2/certifications/1
    api $ADMIN_TOKEN POST /grants '{"name": "R01", "holder_id": 2, "budget_hours": 40}'

    slot="\"starts_at\": \"$(at now)\", \"ends_at\": \"$(at '1 hour')\""
    api $ANN POST /bookings "{\"mode_id\": 1, \"grant_id\": 1, $slot}"
    api $ANN POST /bookings/1/check-in
    api $ANN POST /bookings/1/check-out
    api $ANN GET /grants/1/usage

## Routes
All but `GET /healthz` need `Authorization: Bearer TOKEN`. Bodies are JSON, and times are RFC 3339,
on a whole minute.

| Route | Who | Sends or returns |
|-|-|-|
| `POST /people` | staff | `name`, and `role`: `researcher` or `staff` |
| `POST /people/:id/token` | staff | Returns a new `token`, once, and ends the last |
| `GET /people`, `GET /me` | anyone | |
| `POST /instruments`, `POST /instruments/:id/modes` | staff | `name` |
| `GET /instruments`, `GET /instruments/:id/modes` | anyone | |
| `GET /instruments/:id/schedule` | anyone | The slots that are taken, with no names |
| `PUT`, `DELETE /people/:id/certifications/:mode_id` | staff | |
| `GET /people/:id/certifications` | that person, staff | |
| `POST /grants` | staff | `name`, `holder_id`, `budget_hours` |
| `GET /grants`, `GET /grants/:id/spenders` | holder, spenders, staff | |
| `PUT`, `DELETE /grants/:id/spenders/:person_id` | holder | |
| `GET /grants/:id/balance` | holder, spenders, staff | The budget, and the minutes used, reserved and available |
| `GET /grants/:id/usage` | holder, staff | `used_minutes` for each researcher on each instrument, and how many of those are `overrun_minutes` |
| `POST /bookings` | a certified spender | `mode_id`, `grant_id`, `starts_at`, `ends_at` |
| `GET /bookings`, `GET /bookings/:id` | researcher, holder, staff | Newest first. Filter by `grant_id`, `instrument_id` or `in_use=true` |
| `POST /bookings/:id/check-in` | researcher | |
| `POST /bookings/:id/check-out` | researcher, holder, staff | Returns `billed_minutes` and `overrun_minutes` |
| `POST /bookings/:id/cancel` | researcher, holder, staff | |

A list has up to 100 `items`. If it has a `next`, pass that as `?after=` for more. A write that's
sent again with the same `Idempotency-Key` header gets its first reply, apart from a new token.

A refusal has an `error` to read, and often a `code`. A booking's, in the order that they're tested,
are `not_a_spender` and `not_certified` (403), `empty_slot` (400), and `in_the_past`, `over_budget`
and `slot_taken` (409). A booking's `status` is `booked`, `canceled`, `missed`, `in_use` or
`finished`. An action that doesn't suit it gets 409 with that status as the code, or `too_early`.

## What's proved, checked and tested
**Proved,** of the functions that decide. Reading their facts from the database, and saving and
sending their answers, is only tested.
- A request gets as far as asking for its slot exactly when the researcher is certified and may
  spend the grant, the slot has a length and isn't in the past, and it fits in the budget beside
  what's used and reserved (src/admission.stet). Adding up those totals is only tested.
- Among the sessions on an instrument, each minute of use is billed to exactly one, and the next
  person never pays for a minute while the last is still there. A session's overrun is its billed
  minutes past the booked end. A bill stays right however long the other sessions then go on
  (src/billing.stet). Finding the sessions that overlap is only tested.
- A booking can be checked in to only during its slot, and canceled only before that ends, and in
  both cases only if it hasn't been started or canceled (src/lifecycle.stet).

**Checked by the database on every write** (src/database.stet): no two bookings hold one slot, no
two bills share a minute, each bill agrees with its times and never changes, and each booking and
check-in has its certification and its holder's leave.

**Only tested:** that the budget holds when requests arrive together, which rests on serializable
transactions; the balance and the holder's report; who may see and change what; retries; and a clock
that's set back. The tests compare the server with a minute-by-minute model over days of random
requests, and race two real copies of it. On a grant with 50,000 bookings, the routes that add them
up took 20 to 60 ms.
