# Notes

## Open questions about the spec
- **A forgotten check-out is billed in full.** The service can't tell it from a real overrun, so the
  grant pays until someone checks the session out, and those who use the instrument meanwhile pay
  nothing. Staff and the grant's holder can end the session, but can't backdate that. Should they?
- **A no-show costs nothing,** and nor does a late cancellation, since the spec bills only usage.
  Should the lab charge for a slot that was kept and not used?
- **When two sessions have both run over,** the one that checked in first pays for the minutes that
  they share. The spec only covers an overrun that meets an ordinary session.
- **In the holder's report, "used" means billed.** Minutes that went to someone else's overrun aren't
  in the next researcher's total, though they were checked in.

## Rules that must always hold
1. Nobody books or starts a session in a mode that they aren't certified for.
2. Nobody books or starts a session on a grant unless its holder lets them spend it.
3. No two bookings hold the same instrument at the same time, even if they're asked for together.
4. No booking is accepted that its grant can't cover beside everything else that it has used or
   promised, even if they're asked for together. Only an overrun takes a grant past its budget.
5. Every minute that an instrument is in use is billed exactly once. An overrun goes to the grant of
   the session that ran over, and never to the next person's.
6. A holder's report adds up to what the grant was billed, and calls a minute overrun only if it was
   past the booked end.
7. Only the researcher, the grant's holder and staff can see or change a booking.
