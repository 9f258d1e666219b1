# Notes

## Rules that must always hold
1. Nobody books or starts a session in a mode that they aren't certified for.
2. Nobody books or starts a session on a grant unless its holder lets them spend it.
3. No two bookings hold the same instrument at the same time, even if they're asked for together.
4. No booking is accepted that its grant can't cover beside everything else that it has used or
   promised, even if they're asked for together. A grant is never over its budget by more than its
   overruns and the minutes that corrections added to it, even after its budget is changed. The one
   exception is a clock that's mended by hand: the bookings that seemed missed then come back and
   stand, even if their hours have since been booked again or cut.
5. Every minute that an instrument is in use is billed exactly once. An overrun goes to the grant of
   the session that ran over, and never to the next person's. After any corrections, the bills are as
   if the corrected times had been the real ones. That includes corrections that arrive together with
   other requests, and those that recover from a wrong clock.
6. A holder's report adds up to what the grant was billed, and calls a minute overrun only if it was
   past the booked end.
7. Only the researcher, the grant's holder and staff can see or change a booking, or read its
   corrections. An adjustment doesn't tell whose session was corrected, by whom or why.
8. A token that has been replaced does nothing more, even in a request that was already arriving.
   A request that was already being handled counts as having come just before.
9. Only a correction backdates a check-out or changes a bill, and only staff make one. It always leaves
   a record, even after a wrong clock: a finished session's minutes are its first bill plus its
   adjustments, and no correction or adjustment is ever altered or removed.
10. Only staff change a budget, and that alters no bill, no list of spenders and no other grant.
    Whether a cut is allowed depends only on the grant's present budget, balance and report.

## Other rules
These are the ones that neither SPEC.md nor README.md gives.

### People and rights
- Staff are trusted, since they can issue anyone's token. Nobody can be removed or demoted, so to
  lock someone out, replace their token and keep the new one.
- A certification is for one mode of one instrument, and doesn't expire. Staff may certify themselves.
- A grant's holder starts as its only spender, and may remove themselves.
- A booking that's canceled by the loss of a certification or of a holder's leave stays canceled, even
  if that's given back. A session that has started goes on, and is billed.
- Of the bookings that they can't see, a researcher learns when an instrument is taken, the totals of
  a grant that they may spend, and from their own bill, how long an overrun into their session lasted.
  A holder learns from an adjustment when that overrun was corrected. `clock_behind` tells that some
  session has a time that's later than now.
- Ids count up, so a researcher can tell from their own, or from a list's `next`, how many bookings,
  grants, corrections and adjustments others have.

### Bookings and bills
- One person may book several instruments for the same time.
- A booking can't be moved or extended, so cancel it or book another. A cancellation costs nothing,
  however late it is, and nor does a no-show.
- A session is billed from its check-in to its check-out, in whole minutes of the clock with the
  seconds dropped. One from 10:00:50 to 10:02:10 is billed two minutes.
- An early check-out frees the rest of the slot. An overrun doesn't block a booking or a check-in, and
  a forgotten check-out is billed in full until staff correct it.
- Of two sessions that have both run over, the first to check in pays for the minutes that they share.

### Budgets
- In a balance or a report, "used" means billed, and counts running sessions up to now. Minutes that
  went to someone else's overrun aren't in it.
- A grant's commitments are what it has used, and the booked time that's still to come. Booked time
  that passes unused goes back to it, minute by minute.
- A booking that was accepted stands, even if overruns or corrections then take its grant past its budget.
- A budget is whole hours, up to a million. A grant's name and holder can't be changed.
- A new budget counts at once, and the old one isn't kept. It can always be raised, even to a figure
  that the grant is still over. The lowest that it can be cut to is what the grant has used and
  reserved, less its overruns, rounded up to whole hours. If it's already lower, it stands but can't
  be cut. So a grant that used 50 hours within its slots can't be set to 40, but it can be set to 50.

### Corrections
- A correction ends a session that's in use, which closes it in that minute and frees the rest of its
  slot. Its time may be anything from the check-in to when the session was really closed, in that way
  or by its check-out. Later corrections have the same bounds, so a slip can be undone.
- A correction goes through even if it takes a grant past its budget. Rule 4 counts the minutes that
  it adds session by session, including those in use. What it takes off one session isn't set against
  what it adds to another.
- A session in use has no bill yet, so it gets no adjustment, even from the correction that ends it.
- A reason can't be all white space, or have a NUL character, which Postgres can't store. Here and in a
  name, white space includes Unicode's.

### The clock
- The service's time is the database's, but never earlier than the latest minute that a change acted
  on, which is in the table `lab_clock`. So a clock that's wrongly set forward is believed once any
  change is made by it: running sessions are billed up to that time, and bookings before it are missed.
  If the clock is set back, time stands still and bills nothing, until it catches up or `lab_clock` is
  mended by hand.
- Once it's mended, these get `clock_behind`:
  - the check-out of a session whose check-in is later than now
  - that grant's balance, report, new bookings and cuts, unless an earlier session of the grant is in
    use on that instrument
  - a check-in or check-out ahead of a session that has a length, and a check-out that's later than now
- A session in use whose check-in is later than now can be corrected only to that check-in. Correcting
  one that was closed later than now brings its close back to now, or to the new check-out if that's
  later. That frees the rest of its slot, and can't be undone.

### Limits and waiting
- There's no quota on bookings, and no shortest one. Each slows its grant a little for good, even if it
  was free.
- Taking a right away fails if it has to cancel more than about 300,000 coming bookings. So does a
  correction that has to change more than about 100,000 bills, so move such a check-out in several
  smaller steps. Either runs out of time, and changes nothing.
- A slow change can keep others waiting only if they share its instrument, its grant or one of its
  researchers. Otherwise a change waits only for the moment that the first of each minute takes to
  commit, for up to a quarter of a second while one that keeps conflicting runs alone, or for a
  connection if slow requests have taken all 16. A read waits only for a connection.
- It's the slow change that gives way. It may have to start again when any other is saved, and always
  does if both began as the first of their minute. So it can take twice as long, or more, which lowers
  the limits above. If the lab is never quiet for as long as it needs, it gets 503 after 30 s, changes
  nothing and can be sent again. Canceling 50,000 bookings needs about 3 s.
- `GET /healthz` says that the server is up, even if the database isn't.
