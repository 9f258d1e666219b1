stet 55 sha384:26ddffcae810c9e652173bd82c143449b901fbec22662ef3d37be99e9c436ea6b13803723d2f2c6d0cbd96cded67af8a

// All that this program may access.
limits src/main.stet
  may listen on ($HOST or 127.0.0.1):($PORT or 8080)
  may connect to $DATABASE_URL

  // One file says which rows a statement can reach. Plain SQL can reach any.
  only src/access may use server/tables
  only src/clock may use src/access.clock
  only src/ledger may use src/access.bookings_of_grant
  only src/mended_clock, src/neighbors may use src/access.bookings_on
  nobody may use db.unchecked

  // Handlers take typed inputs, which refuse what they have no use for.
  only src/api may use http.Request.any_sent

  // A route takes one of access.stet's callers, which see that its token hasn't been replaced.
  nobody may use http.SignedIn.admit, http.Staff.admit, http.MaybeStaff.admit, verbs.HasRole.admit
