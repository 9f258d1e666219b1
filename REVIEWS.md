# Reviews

## 2027-01-06, of 6252b32
**No bug was found.** There are four things below for the owner to decide.

### What was tried
All of it was on the built server and Postgres. Time was moved by setting `lab_clock`, and the long
histories were loaded by SQL.
- 241 random histories, of about 32,000 bookings, check-ins, check-outs, cancellations, corrections
  and changes of budget, many in the same minute, against a minute-by-minute model written for this
  review. Every bill, balance, report, adjustment and refusal agreed, as did the lowest budget allowed.
- Odd budgets, ids, names, reasons, times and cursors, a booking of 114 years and one in 9999.
- A booking's and a grant's records, as a stranger, an unrelated researcher, a spender and the holder.
- Repeats with an `Idempotency-Key`. Bursts of 10, 40 and 150 requests over two copies: for one slot,
  for one grant's last hours, with one key, and cuts against bookings. None got a 5xx or overspent.
  One copy was killed during 150 bookings, and sending them all again left just 150.
- Upgrading from the build before corrections, with that build still serving, and with the new
  one's database connections in another time zone.
- Grants of 5,000 to 50,000 sessions, with up to 12,500 corrections.

### For the owner to decide
1. **A mistyped budget can't be put right once more than the true figure has been used.** A grant is
   given 400 hours for 40, and Ann books and uses 50. Setting it to 40 gets 409 `below_commitments`,
   "at least 50", and nothing can be canceled to lower that. So the balance never shows that the grant
   is 10 hours over. This is NOTES.md's open question. Should such a cut be allowed?
2. **A correction that was undone still lets a budget be cut below what's booked.** A grant has 10
   hours. Ann books 2, and 8 more for two days later, and checks out of the first after 21 hours.
   Staff correct that to 2 hours. The balance is 600/120/480/0, and a cut to 9 is refused. Staff then
   move the check-out back to 21 hours, and again to 2. The bill and the balance are as they were, but
   a cut to 0 now gets 200. Ann checks in to her 8 hours, and the grant ends at 0/600/0/-600 with no
   overrun. Rule 4 allows this, since it counts the 1,140 minutes that were added and not their removal.
   Should minutes that were taken off again still count?
3. **A slow cut can hold up the whole lab,** even if it's then refused. NOTES.md gives the limit for
   the cut itself, and says that other cuts aren't affected, but they can be kept waiting. One grant
   had 10,000 sessions, and 500 corrections that were each made while the next session was in use. A
   cut to 40 hours, sent as the first change of a minute, took 2.6 s to get its 409. With 50,000 and
   2,000, it got 503 after 30 s. Each time, a check-in on another instrument and a small cut of another
   grant waited until it ended, and then succeeded. With 50,000 sessions and 12,500 corrections, none
   made while a session was in use, the cut and the check-in each took about 10 s. Is that acceptable?
4. **A token that's issued to the first member of staff works beside `ADMIN_TOKEN`.** After
   `POST /people/1/token`, both signed in. README.md says so, and that the issued one outlasts a change
   of the setting. So if `ADMIN_TOKEN` leaks, changing it isn't enough: staff also have to replace the
   tokens of person 1 and of everyone else, since its thief could have issued any. Is that acceptable?

A forgotten check-out was also tried, and is billed in full as NOTES.md says. The owner has already
settled that, along with free no-shows, quotas, ids that count up and a clock that's set forward.
