// The lab's time, which never runs backward unless it's mended by hand (mended_clock.stet).
//
// Transactions don't commit in the order that they read the wall clock, and that can be set back.
// Either could let someone check in during a minute whose hours had already gone back to the grant.
// So the latest minute that any change acted on is stored, and no later change acts on an earlier
// one. The row is written at most once a minute, so changes seldom conflict over it.
import server/db { Tx }
import server/row
import ./access
import ./minute { Minute }

pub fn read(edit tx: Tx) -> Minute {
  row.required(
    tx.one<Minute>("select greatest(latest, date_trunc('minute', now())) from {access.clock()}")
  )
}

// Records the time that a change acted on. This has to be the last thing that it does, since other
// changes wait for the clock's row until it commits. So the rules that the database would check at
// the commit, which can take seconds, are checked first.
pub fn advance(edit tx: Tx, now: Minute) {
  tx.execute("set constraints all immediate")
  tx.execute("update {access.clock()} set latest = {now} where latest < {now}")
}
