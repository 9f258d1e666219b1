# Notes

## Open questions about the spec
- Should mending the clock be allowed to leave a grant overspent? A wrong clock shows coming bookings as
  missed, and gives their hours back. If those are then booked again or cut, mending it brings the
  bookings back, and the grant is over by more than rule 4 allows. No route does the mending, so none
  can refuse it. For now the bookings stand, and README.md tells staff to cancel some or raise the budget.

## Rules that must always hold
1. Nobody books or starts a session in a mode that they aren't certified for.
2. Nobody books or starts a session on a grant unless its holder lets them spend it.
3. No two bookings hold the same instrument at the same time, even if they're asked for together.
4. No booking is accepted that its grant can't cover beside everything else that it has used or
   promised, even if they're asked for together. A grant is never over its budget by more than its
   overruns and the minutes that corrections added to it, even after its budget is changed.
5. Every minute that an instrument is in use is billed exactly once. An overrun goes to the grant of
   the session that ran over, and never to the next person's. After any corrections, even ones that
   arrive together with other requests, the bills are as if the corrected times had been the real ones.
6. A holder's report adds up to what the grant was billed, and calls a minute overrun only if it was
   past the booked end.
7. Only the researcher, the grant's holder and staff can see or change a booking. A correction shows
   it to nobody else, and an adjustment doesn't tell whose session was corrected, by whom or why.
8. A token that has been replaced does nothing more, even in a request that was already arriving.
   A request that was already being handled counts as having come just before.
9. Only a correction backdates a check-out or changes a bill, and only staff make one.
10. No bill changes without a record. A finished session's minutes are always its first bill plus its
    adjustments, and no correction or adjustment is ever altered or removed.
11. Only staff change a budget.
12. Changing a budget alters no bill, no list of spenders and no other grant.
13. Whether a cut is allowed depends only on the grant's present budget, balance and report.
14. Recovering from a wrong clock bills no minute twice, and changes no bill without a record.

## Other rules
- Time counts in whole minutes of the clock, and seconds are dropped. A session from 10:00:50 to
  10:02:10 is billed two minutes.
- A session is billed from its check-in to its check-out, and not for the rest of its slot.
- A no-show costs nothing, and nor does a late cancellation.
- Of two sessions that have both run over, the first to check in pays for the minutes that they share.
- In the holder's report, "used" means billed. Minutes that went to someone else's overrun aren't in it.
- A forgotten check-out is billed in full until staff correct it.
- A correction's time may be anything from the check-in to the minute in which the session was really
  closed, by its check-out or by the correction that ended it. For a session in use that's now. Later
  corrections have the same bounds, so a slip can be undone.
- After the clock is mended, a session in use whose check-in is later than now can be corrected only to
  that check-in. Correcting one that was closed later than now brings its close back to now, or to the
  new check-out if that's later. That frees the rest of its slot, and can't be undone.
- A correction ends a session that's in use, and frees the rest of its slot, from that minute on.
- A reason can't have a NUL character, since Postgres can't store one.
- Neither a reason nor a new name can be all white space, which includes Unicode's. A blank name that's
  already saved stays, and works like any other.
- A correction bills every session on that instrument again, even if that takes a grant past its budget.
- A finished session gets an adjustment each time that a correction changes its minutes. One in use has
  no bill yet, so it gets none, even from the correction that ends it.
- The minutes that a correction adds to a grant are counted session by session, and include those of a
  session in use. What it takes off one session isn't set against what it adds to another.
- Check-in is open from the booked start until the booked end. Nobody can check in early.
- An early check-out frees the rest of the slot. An overrun doesn't block a booking or a check-in.
- A grant's commitments are what it has used, including running sessions up to now, and the booked
  time that's still to come. Booked time that passes unused goes back to it, minute by minute.
- A booking that was accepted stands, even if overruns or corrections then take its grant past its budget.
- A booking can be canceled, for free, until it's checked in to or its slot ends. It can't be moved
  or extended, so cancel it or book another.
- Withdrawing a certification, or removing a spender, cancels the coming bookings that needed it. A
  session that has started goes on, and is billed.
- A certification is for one mode of one instrument, and doesn't expire. Staff may certify themselves.
- A grant's holder starts as its only spender, and may remove themselves. Staff can't choose spenders.
- A budget is whole hours, up to a million. A grant's name and holder can't be changed.
- A new budget counts at once, and the old one isn't kept. It can always be raised, even to a figure
  that the grant is still over. The lowest that it can be cut to is what the grant has used and
  reserved, less its overruns, rounded up to whole hours. If it's already lower, it stands but can't
  be cut. So a grant that used 50 hours within its slots can't be set to 40, but it can be set to 50.
- Of the bookings that they can't see, a researcher learns when an instrument is taken, the totals of
  a grant that they may spend, and from their own bill, how long an overrun into their session lasted.
  A holder learns from an adjustment when that overrun was corrected.
- Ids count up, so a researcher can tell from their own, or from a list's `next`, how many bookings,
  grants, corrections and adjustments others have.
- One person may book several instruments for the same time.
- The report and the balance count running sessions up to now.
- The service's time never runs backward. If the database's clock is set back, time stands still at
  the latest minute that a change acted on, which is in the table `lab_clock`, until it catches up.
- Staff are trusted, since they can issue anyone's token. Nobody can be removed or demoted, so to
  lock someone out, replace their token and keep the new one.
- `GET /healthz` says that the server is up, even if the database isn't.
- There's no quota on bookings, and no shortest one. Each slows its grant a little for good, even if it
  was free. Taking a right away fails if it has to cancel more than about 300,000 coming bookings.
- A clock that's wrongly set forward is believed for good, once any change is made by it. Running
  sessions are billed up to that time, and bookings before it are missed. When the clock is put right,
  the service's time stands still and so bills nothing, until it catches up or `lab_clock` is mended
  by hand. README.md has the steps.
- These get `clock_behind` once the clock has been mended: the check-out of a session whose check-in is
  later than now; its grant's balance, report, new bookings and cuts, unless an earlier session of that
  grant is in use on that instrument; and a check-in or check-out ahead of a session that has a length
  and a check-out that's later than now. So a researcher can learn that there is such a session.
- A check-in without the certification or the holder's leave gets 403, as a booking does. That only
  arises if the right was taken away while a wrong clock showed the booking as missed.
- A correction that has to change more than about 100,000 bills runs out of time and changes nothing.
  Move such a check-out in several smaller steps.
- A slow change can keep others waiting only if they share its instrument, its grant or one of its
  researchers. Otherwise a change waits only for the moment that the first of each minute takes to
  commit, for up to a quarter of a second while one that keeps conflicting runs alone, or for a
  connection if slow requests have taken all 16. A read waits only for a connection.
- It's the slow change that gives way. It may have to start again when any other is saved, and always
  does if both began as the first of their minute. So it can take twice as long, or more, which lowers
  the limits above. If the lab is never quiet for as long as it needs, it gets 503 after 30 s, changes
  nothing and can be sent again. Canceling 50,000 bookings needs about 3 s.
