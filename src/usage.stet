// Tells a grant's holder how much time each researcher used on each instrument.
import json { Json }
import server/db { Tx }
import server/http
import server/verbs { Verbs }
import ./access { Caller, Login }
import ./clock
import ./ledger { Usage }

pub fn add_routes(edit router: http.Router<Login>) { router.query("GET /grants/:id/usage", report) }

data Report is Json { used_minutes: Int, overrun_minutes: Int, lines: List<Usage> }

fn report(caller: Caller, edit tx: Tx, id: Int) -> Report {
  grant = access.grant_to_report_on(edit tx, caller, id)
  now = clock.read(edit tx)
  lines = ledger.usage(edit tx, grant, now)
  Report {
    used_minutes: lines.sum(line => line.used_minutes),
    overrun_minutes: lines.sum(line => line.overrun_minutes),
    lines,
  }
}
