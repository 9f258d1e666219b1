// An HTTP service on Postgres, where certified researchers book microscope time against grants. Any
// number of copies can share the database. NOTES.md lists the rules that must always hold.

import cores
import keys
import settings
import system
import server/config
import server/db { Db }
import server/http
import ./access { Login, Role }
import ./admission
import ./billing
import ./bookings
import ./budget
import ./certifications
import ./clock
import ./corrections
import ./database
import ./grants
import ./instruments
import ./ledger
import ./mended_clock
import ./people
import ./rebilling
import ./right_bills
import ./saved_sessions
import ./sessions
import ./usage

// These have every route take just the steps that history.stet allows.

// A booking is saved only once it's been admitted, on its own grant's balance as that stands in the
// same transaction.
claim before bookings.save_new(_, _, grant, _, starts_at, ends_at, at) inside db.change {
  any admission.refusal(request, balance, now) returned none {
    (request.starts_at, request.ends_at) == (starts_at, ends_at)
      and ledger.balance(_, grant, now) returned balance
      and at == now
      and clock.read returned now
  }
}

// A change is made at the lab's time. Each function that saves one claims that it records that
// time.
claim before bookings.save_canceled(_, _, _, now) inside db.change { clock.read returned now }
claim before sessions.save_session(_, _, _, _, now) inside db.change { clock.read returned now }
claim before corrections.save_correction(now: at) inside db.change { clock.read returned at }

// No check-in or check-out is saved without looking for a bill that a wrong clock left behind it.
claim before sessions.save_session(_, _, _, saved, now) inside db.change {
  mended_clock.refuse_if_ahead_of_later_bill(_, saved, now) returned _
}

// A check-out saves the bill that billing.stet gave for that session, up to now.
claim before sessions.save_session(_, _, was, saved, now) inside db.change {
  saved.checked_out_at is none or any billing.bill(session, _) returned bill {
    was.running_session(now) == session
      and saved.billed_from == bill.billed_from
      and saved.billed_minutes == Int(bill.minutes)
      and saved.overrun_minutes == Int(bill.overrun_minutes)
  }
}

// A correction is saved only within its bounds, and with the bills that rebilling.stet gave for it.
claim before corrections.save_correction(_, _, new, writes, now) inside db.change {
  any rebilling.plan_writes(found, rebilled, target) returned planned {
    writes == planned
      and target.correction_refusal(new.checked_out_at, now) is none
      and saved_sessions.is_corrected(found, rebilled, target, new.checked_out_at, now)
  }
}

// A budget is cut only if it still covers all but the overruns, by its own grant's balance and
// report as they stand in the same transaction.
claim before grants.save_cut(_, _, grant, hours, cut_at) inside db.change {
  any ledger.balance(_, counted, now) returned balance {
    counted == grant
      and cut_at == now
      and clock.read returned now
      and (balance.used + balance.reserved <= hours * 60
        or any ledger.usage(_, same, at) returned lines {
          same == grant
            and at == now
            and balance.used + balance.reserved
              <= hours * 60 + lines.sum(line => line.overrun_minutes)
        })
  }
}

// Only these write. Before you add one, see that it leaves bookings and budgets to the first six.
claim never uses Db.write except [
  bookings.save_new,
  bookings.save_canceled,
  sessions.save_session,
  corrections.save_correction,
  grants.save_raise,
  grants.save_cut,
  people.add_person,
  people.replace_token,
  instruments.add_instrument,
  instruments.add_mode,
  certifications.certify,
  certifications.withdraw,
  grants.add_grant,
  grants.add_spender,
  grants.remove_spender,
]

fn add_routes(edit router: http.Router<Login>) {
  people.add_routes(edit router)
  instruments.add_routes(edit router)
  certifications.add_routes(edit router)
  grants.add_routes(edit router)
  bookings.add_routes(edit router)
  sessions.add_routes(edit router)
  corrections.add_routes(edit router)
  usage.add_routes(edit router)
  router.health("/healthz", () => true)
}

// HOSTS lists the names that the server answers to, and DATABASE_URL names the database.
fn main() {
  system.private_file_modes()  // so that this machine's other users can't read what it saves
  host = settings.host("HOST") else "127.0.0.1"
  port = settings.port("PORT") else 8080
  admin_token = Keys.get("ADMIN_TOKEN") else fail config.invalid("ADMIN_TOKEN", "it isn't set")
  if not keys.has_min_size(admin_token, 16) {
    fail config.invalid("ADMIN_TOKEN", "it's under 16 bytes, so it could be guessed")
  }

  http_config = http.Config { max_body: 65_536, staff_role: Int(Role.staff) }

  // Check the settings first, since a migration can't be undone.
  http_config.validate(host)

  // Transactions behave as if they ran one at a time, across all copies of the server. So what a
  // handler has checked is still true when it commits.
  var opened = db.open_from_settings(db.all_serializable())

  // When two conflict, the slower is run again. If it keeps losing, it may have all others wait
  // while it runs alone, but only if it's quick. Tries follow each other with no pause, so one
  // commit that's slow to reach the disk can use up many.
  opened.max_write_pause = 250ms
  opened.max_attempts = 1_000
  opened.migrate<database.Migrations>()

  // Up to four cores serve requests. They share what's created above, and the database's
  // connections. Each has its own copy of anything that's created inside this call.
  cores.each(config.core_count(port), _ => {
    with Db = opened {
      http.serve(
        host,
        port,
        http_config,
        request => access.sign_in(request, admin_token),
        http.json_errors,
        add_routes,
      )
    }
  })
}
