# Notes

## Open questions about the spec
- **A forgotten check-out is billed in full.** The service can't tell it from a real overrun, so the
  grant pays until someone checks the session out, and those who use the instrument meanwhile pay
  nothing. Staff and the grant's holder can end the session, but can't backdate that. Should they?
  As it is, a spender can book one minute on a grant, stay checked in, and have it pay for everyone.
- **A no-show costs nothing,** and nor does a late cancellation, since the spec bills only usage.
  So a small grant can keep an instrument booked for ever. Should the lab charge for a slot that was
  kept and not used?
- **When two sessions have both run over,** the one that checked in first pays for the minutes that
  they share. The spec only covers an overrun that meets an ordinary session.
- **In the holder's report, "used" means billed.** Minutes that went to someone else's overrun aren't
  in the next researcher's total, though they were checked in. Someone who stays 90 minutes on an
  hour's booking, all inside another's overrun, is reported as 0 used and 0 overrun. Should the
  report show time present as well?
- **Nothing limits how many bookings one person makes.** Canceling, or leaving in the minute of the
  check-in, is free, and each such row slows its grant a little for good. Taking a right away fails
  if it has to cancel more than about 300,000 coming bookings, which takes 5,000 hours of budget in
  single minutes. Should there be a quota, or a shortest booking?
- **A clock that's wrongly set forward is believed for good,** once any change is made by it. Running
  sessions are billed up to that time, and bookings before it are missed. When the clock is put
  right, the service's time stands still and so bills nothing, until it catches up or `lab_clock` is
  mended by hand. A jump looks just like a quiet spell. Should a long one have to be confirmed?
- **Ids count up,** so a researcher can tell from their own how many bookings and grants others have,
  though nothing else about them. Should even those numbers be private?

## Rules that must always hold
1. Nobody books or starts a session in a mode that they aren't certified for.
2. Nobody books or starts a session on a grant unless its holder lets them spend it.
3. No two bookings hold the same instrument at the same time, even if they're asked for together.
4. No booking is accepted that its grant can't cover beside everything else that it has used or
   promised, even if they're asked for together. Only an overrun takes a grant past its budget.
5. Every minute that an instrument is in use is billed exactly once. An overrun goes to the grant of
   the session that ran over, and never to the next person's.
6. A holder's report adds up to what the grant was billed, and calls a minute overrun only if it was
   past the booked end.
7. Only the researcher, the grant's holder and staff can see or change a booking.
8. A token that has been replaced does nothing more, even in a request that was already arriving.
   A request that was already being handled counts as having come just before.

## Other rules
- Time counts in whole minutes of the clock, and seconds are dropped. A session from 10:00:50 to
  10:02:10 is billed two minutes.
- A session is billed from its check-in to its check-out, and not for the rest of its slot.
- Check-in is open from the booked start until the booked end. Nobody can check in early.
- An early check-out frees the rest of the slot. An overrun doesn't block a booking or a check-in.
- A grant's commitments are what it has used, including running sessions up to now, and the booked
  time that's still to come. Booked time that passes unused goes back to it, minute by minute.
- A booking that was accepted stands, even if overruns then take its grant past its budget.
- A booking can be canceled, for free, until it's checked in to or its slot ends. It can't be moved
  or extended, so cancel it or book another.
- Withdrawing a certification, or removing a spender, cancels the coming bookings that needed it. A
  session that has started goes on, and is billed.
- A certification is for one mode of one instrument, and doesn't expire. Staff may certify themselves.
- A grant's holder starts as its only spender, and may remove themselves. Staff can't choose spenders.
- A budget is whole hours, up to a million. A grant's budget and holder can't be changed.
- Of the bookings that they can't see, a researcher learns when an instrument is taken, the totals of
  a grant that they may spend, and from their own bill, how long an overrun into their session lasted.
- One person may book several instruments for the same time.
- The report and the balance count running sessions up to now.
- The service's time never runs backward. If the database's clock is set back, time stands still at
  the latest minute that a change acted on, which is in the table `lab_clock`, until it catches up.
- Staff are trusted, since they can issue anyone's token. Nobody can be removed or demoted, so to
  lock someone out, replace their token and keep the new one.
- `GET /healthz` says that the server is up, even if the database isn't.
