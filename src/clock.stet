// The lab's time, which never runs backward.
//
// Transactions don't commit in the order that they read the wall clock, and that can be set back.
// Either could let someone check in during a minute whose hours had already gone back to the grant.
// So the latest minute that any change acted on is stored, and no later change acts on an earlier
// one. The row is written at most once a minute, so changes seldom conflict over it.
import server/db { Tx }
import server/row
import ./access
import ./minute { Minute }

// Returns the time, for a route that only reads.
pub fn read(edit tx: Tx) -> Minute {
  row.required(
    tx.one<Minute>("select greatest(latest, date_trunc('minute', now())) from {access.clock()}")
  )
}

// Returns the time, for a change.
pub fn advance(edit tx: Tx) -> Minute {
  now = read(edit tx)
  tx.execute("update {access.clock()} set latest = {now} where latest < {now}")
  now
}
