// Tells a grant's holder how much time each researcher used on each instrument.
import json { Json }
import server/db { Tx }
import server/http { MaybeStaff }
import server/verbs { Verbs }
import ./access
import ./clock
import ./ledger { Usage }

pub fn add_routes(edit router: http.Router<Text>) { router.query("GET /grants/:id/usage", report) }

data Report is Json { used_minutes: Int, overrun_minutes: Int, lines: List<Usage> }

fn report(user: MaybeStaff<Text>, edit tx: Tx, id: Int) -> Report {
  grant = access.grant_to_report_on(edit tx, user, id)
  now = clock.read(edit tx)
  lines = ledger.usage(edit tx, grant, now)
  Report {
    used_minutes: lines.sum(line => line.used_minutes),
    overrun_minutes: lines.sum(line => line.overrun_minutes),
    lines,
  }
}
