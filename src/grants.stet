// Staff set up a grant and its budget, and its holder chooses who may spend its hours.
import error
import json { Json }
import sql { Row }
import server/db { Db, Page, Tx }
import server/http { Created }
import server/row
import server/verbs { Verbs }
import ./access { BudgetHours, Caller, Grant, Login, Person, Staff }
import ./api { Name, NoBody, Paging }
import ./bookings
import ./clock
import ./ledger
import ./minute { Minute }

pub fn add_routes(edit router: http.Router<Login>) {
  router.change("POST /grants", add_grant)
  router.read("GET /grants", list_grants)
  router.change("PUT /grants/:id/budget", change_budget)
  router.query("GET /grants/:id/balance", show_balance)
  router.query("GET /grants/:id/spenders", list_spenders)
  router.change("PUT /grants/:id/spenders/:person_id", add_spender)
  router.change("DELETE /grants/:id/spenders/:person_id", remove_spender)
}

data NewGrant is Json { name: Name, holder_id: Int, budget_hours: BudgetHours }

// The holder starts as the only spender.
fn add_grant(staff: Staff, edit tx: Tx, new: NewGrant) -> Created<Grant> {
  holder = tx.find<Person>(access.people(), new.holder_id)
  _ = error.check_field("holder_id", holder, "must be a person's id")
  grant = row.required(tx.execute_one<Grant>("""
    insert into {access.grants_for_staff(staff)} (name, holder_id, budget_hours)
    values ({new.name}, {new.holder_id}, {new.budget_hours}) returning *
    """))
  tx.execute(access.add_holder_as_spender(staff, grant))
  Created(grant)
}

fn list_grants(caller: Caller, paging: Paging) -> Page<Grant> {
  db.page<Grant>(access.visible_grants(caller), "id", paging.page())
}

data NewBudget is Json { budget_hours: BudgetHours }

fn change_budget(staff: Staff, edit tx: Tx, id: Int, new: NewBudget) -> Grant {
  claim if succeeds {
    save_raise(hours: new.budget_hours) returned _ or save_cut(hours: new.budget_hours) returned _
  }

  claim never uses Db.write except [save_raise, save_cut]

  grant = error.found(tx.find<Grant>(access.grants_for_staff(staff), id))
  hours = new.budget_hours
  if hours >= grant.budget_hours { return save_raise(edit tx, staff, grant, hours) }

  now = clock.read(edit tx)
  check_cut(edit tx, grant, hours, now)
  save_cut(edit tx, staff, grant, hours, now)
}

fn check_cut(edit tx: Tx, grant: Grant, hours: BudgetHours, now: Minute) {
  claim never uses Db except [ledger.balance, ledger.usage]

  // Overruns only lower the figure. They're slower to add up, and most cuts pass without them.
  balance = ledger.balance(edit tx, grant, now)
  if hours >= balance.lowest_hours(overrun: 0) { return }

  overrun = ledger.usage(edit tx, grant, now).sum(line => line.overrun_minutes)
  lowest = balance.lowest_hours(overrun)
  if hours < lowest {
    fail error.conflict(
      "What the grant has used and booked needs a budget_hours of at least {lowest}.",
      code: "below_commitments",
    )
  }
}

// Setting the same figure again counts as a raise. Neither depends on the time.
fn save_raise(edit tx: Tx, staff: Staff, grant: Grant, hours: BudgetHours) -> Grant {
  proved require hours >= grant.budget_hours

  raised = Grant { ..grant, budget_hours: hours }
  tx.save(access.grants_for_staff(staff), grant, raised)
  raised
}

fn save_cut(edit tx: Tx, staff: Staff, grant: Grant, hours: BudgetHours, now: Minute) -> Grant {
  claim if succeeds { clock.advance(_, now) returned _ }

  cut = Grant { ..grant, budget_hours: hours }
  tx.save(access.grants_for_staff(staff), grant, cut)
  clock.advance(edit tx, now)
  cut
}

data BalanceView is Json {
  budget_minutes: Int,
  used_minutes: Int,
  reserved_minutes: Int,
  available_minutes: Int,
}

fn show_balance(caller: Caller, edit tx: Tx, id: Int) -> BalanceView {
  grant = error.found(tx.find<Grant>(access.visible_grants(caller), id))
  now = clock.read(edit tx)
  balance = ledger.balance(edit tx, grant, now)
  BalanceView {
    budget_minutes: balance.budget,
    used_minutes: balance.used,
    reserved_minutes: balance.reserved,
    available_minutes: balance.available(),
  }
}

data Spender is Json, Row { person_id: Int }

fn list_spenders(caller: Caller, edit tx: Tx, id: Int, paging: Paging) -> Page<Spender> {
  grant = error.found(tx.find<Grant>(access.visible_grants(caller), id))
  tx.page<Spender>(access.spenders_of(grant), "person_id", paging.page())
}

fn add_spender(caller: Caller, edit tx: Tx, _: NoBody, id: Int, person_id: Int) {
  spenders = access.spenders_for_holder(access.as_holder(edit tx, caller, id))
  _ = error.found(tx.find<Person>(access.people(), person_id))
  tx.execute("""
    insert into {spenders} (grant_id, person_id) values ({id}, {person_id})
    on conflict (grant_id, person_id) do nothing
    """)
}

fn remove_spender(caller: Caller, edit tx: Tx, _: NoBody, id: Int, person_id: Int) {
  claim if succeeds { bookings.cancel_all returned _ }

  holder = access.as_holder(edit tx, caller, id)
  tx.must_change("delete from {access.spenders_for_holder(holder)} where person_id = {person_id}")
  theirs = access.bookings_for_holder(holder).where("researcher_id = {person_id}")
  bookings.cancel_all(edit tx, theirs)
}
