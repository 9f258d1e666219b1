# Reviews

## 2027-01-06, of 6252b32
**No bug was found.** There are four things below for the owner to decide.

### What was tried
All of it was on the built server and Postgres. Time was moved by setting `lab_clock`, and the long
histories were loaded by SQL.
- 241 random histories, of about 32,000 bookings, check-ins, check-outs, cancellations, corrections
  and changes of budget, many in the same minute, against a minute-by-minute model written for this
  review. Every bill, balance, report, adjustment and refusal agreed, as did the lowest budget allowed.
- Odd budgets, ids, names, reasons, times and cursors, a booking of 114 years and one in 9999.
- A booking's and a grant's records, as a stranger, an unrelated researcher, a spender and the holder.
- Repeats with an `Idempotency-Key`. Bursts of 10, 40 and 150 requests over two copies: for one slot,
  for one grant's last hours, with one key, and cuts against bookings. None got a 5xx or overspent.
  One copy was killed during 150 bookings, and sending them all again left just 150.
- Upgrading from the build before corrections, with that build still serving, and with the new
  one's database connections in another time zone.
- Grants of 5,000 to 50,000 sessions, with up to 12,500 corrections.

### For the owner to decide
1. **A mistyped budget can't be put right once more than the true figure has been used.** A grant is
   given 400 hours for 40, and Ann books and uses 50. Setting it to 40 gets 409 `below_commitments`,
   "at least 50", and nothing can be canceled to lower that. So the balance never shows that the grant
   is 10 hours over. This is NOTES.md's open question. Should such a cut be allowed?
2. **A correction that was undone still lets a budget be cut below what's booked.** A grant has 10
   hours. Ann books 2, and 8 more for two days later, and checks out of the first after 21 hours.
   Staff correct that to 2 hours. The balance is 600/120/480/0, and a cut to 9 is refused. Staff then
   move the check-out back to 21 hours, and again to 2. The bill and the balance are as they were, but
   a cut to 0 now gets 200. Ann checks in to her 8 hours, and the grant ends at 0/600/0/-600 with no
   overrun. Rule 4 allows this, since it counts the 1,140 minutes that were added and not their removal.
   Should minutes that were taken off again still count?
3. **A slow cut can hold up the whole lab,** even if it's then refused. NOTES.md gives the limit for
   the cut itself, and says that other cuts aren't affected, but they can be kept waiting. One grant
   had 10,000 sessions, and 500 corrections that were each made while the next session was in use. A
   cut to 40 hours, sent as the first change of a minute, took 2.6 s to get its 409. With 50,000 and
   2,000, it got 503 after 30 s. Each time, a check-in on another instrument and a small cut of another
   grant waited until it ended, and then succeeded. With 50,000 sessions and 12,500 corrections, none
   made while a session was in use, the cut and the check-in each took about 10 s. Is that acceptable?
4. **A token that's issued to the first member of staff works beside `ADMIN_TOKEN`.** After
   `POST /people/1/token`, both signed in. README.md says so, and that the issued one outlasts a change
   of the setting. So if `ADMIN_TOKEN` leaks, changing it isn't enough: staff also have to replace the
   tokens of person 1 and of everyone else, since its thief could have issued any. Is that acceptable?

A forgotten check-out was also tried, and is billed in full as NOTES.md says. The owner has already
settled that, along with free no-shows, quotas, ids that count up and a clock that's set forward.

## 2027-01-06, of b6fadab
A second review of the same code, which looked where the first didn't. **It found one bug,** and five
more things for the owner to decide.

### The bug: mending `lab_clock` by hand can put a grant and an instrument out of use
NOTES.md gives that as the way to recover from a clock that was wrongly set forward.

**Input.** Ann, Bo and Cy each hold a grant of 10 hours, and are certified on instruments X and Y.
1. The clock jumps a year ahead. `update lab_clock set latest = date_trunc('minute', now()) + '1 year'`
   has the same effect.
2. Ann books the hour from that time on X, and checks in. Bo does the same on Y, and checks out once
   the clock has gone on 30 minutes.
3. The clock is put right, and mended with `update lab_clock set latest = date_trunc('minute', now())`.
4. Ann asks for her balance, and checks out. Cy books Y from now, and checks in.

**The right answer.** NOTES.md says that time stands still only until `lab_clock` is mended, so the
service should now work. Ann's grant can be read and spent, her session can be ended by her or by
staff, and Cy can check in during his slot. The owner accepted that a wrong clock is believed, which
may cost a wrong bill, but not a panic.

**What it did.**
- Ann's balance, her report, her check-out, a new booking on her grant and a cut of it each got 500,
  with the panic `Where at src/lifecycle.stet:82 (not a valid Session)`.
- No route could end her session. A check-out by staff got 500, and canceling got 409 `in_use`. A
  correction got 409 `out_of_range`, both for the present and for her check-in time.
- Cy's booking was accepted, but his check-in got 500, and the log says that it broke the rule
  `bills_begin_at_handover`.

The same happened with the database's `now()` a day ahead, and check-ins to bookings that were already
there for that day. In that run, Ann's balance came back once the clock had passed her check-in, and
Cy could check in once staff had corrected Bo's session to no length.

### What else was tried
All of it was on the built server and Postgres, and long histories were loaded by SQL.
- About 230,000 mixed requests from 12 callers at once on two copies, with rights given and taken away
  throughout. One run was on the real clock. The other had a fast one, and cut the database's
  connections every 40 of its minutes, with each 503 sent again under its key. Every bill and each
  report's total used agreed with a minute-by-minute model, and the adjustments added up. No booking
  or correction was lost or doubled.
- Paging the bookings, corrections and adjustments from those runs in small pages, and the bookings
  with filters as each researcher and holder.
- 1,000 races of bookings against the loss of a right, behind 20,000 canceled bookings. None outlived it.
- One key used by two people, on two routes, after a refusal, after a new token and after a day.
  Odd JSON, methods, filters and page sizes.
- A lab of 60 instruments, 300 people and 300,000 sessions. The upgrade that adds corrections took 34 s
  with the old build stopped. 120 check-ins and check-outs at once took under 1 s, as did 60 corrections
  at once and a report of 17,000 lines. 60 bookings at once on a grant of 62,000 sessions took about 7 s.
- Restoring a dump to a new Postgres, and then making and undoing 287 corrections there.
- A correction of 120,000 bills. As NOTES.md says, it ran out of time and changed nothing, and then
  worked in three steps. A check-in on another instrument waited 29 s for the one that failed.

### For the owner to decide
5. **Taking a right away can hold up the whole lab.** Removing a spender with 50,000 coming bookings
   took 5 s, and a check-in on another instrument and grant waited for it. With 400,000, both got 503
   after 30 s, and she was still a spender. NOTES.md gives the limit for the removal, but not that
   others suffer. Bookings of a minute each need only 834 and 6,667 hours for that. Is it acceptable?
6. **Another program that writes bookings can overspend a grant.** A grant has one hour. psql inserts
   an hour's booking at read committed, which is its default, and before it commits, the server is asked
   for another hour. Both were saved in six tries of seven, leaving -60 minutes available. README.md
   names this gap. Should the database refuse a writer that isn't serializable?
7. **An `Idempotency-Key` lasts only a day, and a refusal isn't kept.** README.md says that a repeat
   gets its first reply, with no such limits. After 25 hours, a repeated `POST /grants` made a second
   grant, and a repeated removal of a spender who had been let back in canceled her new booking. A
   booking that got `slot_taken` was accepted when repeated once the slot was free. These are the server
   library's rules. Is a day enough, and should README.md say so?
8. **Restoring a backup brings back the tokens that were replaced since.** After a restore, a replaced
   token got 200 and its replacement 401. Replacing a token is the only way to lock someone out, so
   they're let back in. Should README.md tell staff to replace those again?
9. **A check-out ignores a body without a word.** Bo checked out of an hour's booking after 20 hours,
   and sent a `checked_out_at` of the booked end, as a correction takes. He got 200, and was billed
   1,200 minutes. That keeps rule 9, but an unknown field gets 400 on routes that take a body. Should it here?
