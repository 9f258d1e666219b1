// Staff set up a grant and its budget, and its holder chooses who may spend its hours.
import error
import json { Json }
import sql { Row }
import server/db { Db, Page, Tx }
import server/http { Created }
import server/row
import server/verbs { Verbs }
import ./access { BudgetHours, Caller, Grant, Login, Person, Staff }
import ./api { Name, NoBody, Paging }
import ./bookings
import ./clock
import ./ledger
import ./minute { Minute }

pub fn add_routes(edit router: http.Router<Login>) {
  router.change("POST /grants", add_grant)
  router.read("GET /grants", list_grants)
  router.change("PUT /grants/:id/budget", change_budget)
  router.query("GET /grants/:id/balance", show_balance)
  router.query("GET /grants/:id/spenders", list_spenders)
  router.change("PUT /grants/:id/spenders/:person_id", add_spender)
  router.change("DELETE /grants/:id/spenders/:person_id", remove_spender)
}

data NewGrant is Json { name: Name, holder_id: Int, budget_hours: BudgetHours }

// The holder starts as the only spender.
fn add_grant(staff: Staff, edit tx: Tx, new: NewGrant) -> Created<Grant> {
  holder = tx.find<Person>(access.people(), new.holder_id)
  _ = error.check_field("holder_id", holder, "must be a person's id")
  grant = row.required(tx.execute_one<Grant>("""
    insert into {access.grants_for_staff(staff)} (name, holder_id, budget_hours)
    values ({new.name}, {new.holder_id}, {new.budget_hours}) returning *
    """))
  tx.execute(access.add_holder_as_spender(staff, grant))
  Created(grant)
}

fn list_grants(caller: Caller, paging: Paging) -> Page<Grant> {
  db.page<Grant>(access.visible_grants(caller), "id", paging.page())
}

data NewBudget is Json { budget_hours: BudgetHours }

fn change_budget(staff: Staff, edit tx: Tx, id: Int, new: NewBudget) -> Grant {
  claim if succeeds { save_budget(hours: new.budget_hours) returned _ }
  claim never uses Db.write except [save_budget]

  grant = error.found(tx.find<Grant>(access.grants_for_staff(staff), id))
  cut_at = if new.budget_hours < grant.budget_hours { some(clock.read(edit tx)) } else { none }
  if cut_at is some(now) { check_cut(edit tx, grant, new.budget_hours, now) }
  save_budget(edit tx, staff, grant, new.budget_hours, cut_at)
}

// A booking that was accepted stands, so a cut has to cover all that the grant has used and booked,
// apart from its overruns. The report is slower to add up, and most cuts don't need it.
fn check_cut(edit tx: Tx, grant: Grant, hours: BudgetHours, now: Minute) {
  claim never uses Db except [ledger.balance, ledger.usage]

  balance = ledger.balance(edit tx, grant, now)
  if hours >= balance.hours_needed(overrun: 0) { return }

  overrun = ledger.usage(edit tx, grant, now).sum(line => line.overrun_minutes)
  lowest = min(balance.hours_needed(overrun), grant.budget_hours)
  if hours < lowest {
    fail error.conflict(
      "What the grant has used and booked needs a budget_hours of at least {lowest}.",
      code: "below_commitments",
    )
  }
}

// Only a cut depends on the time.
fn save_budget(
  edit tx: Tx,
  staff: Staff,
  grant: Grant,
  hours: BudgetHours,
  cut_at: Minute?,
) -> Grant {
  claim if succeeds and cut_at is some(now) { clock.advance(_, now) returned _ }

  changed = Grant { ..grant, budget_hours: hours }
  tx.save(access.grants_for_staff(staff), grant, changed)
  if cut_at is some(now) { clock.advance(edit tx, now) }
  changed
}

data BalanceView is Json {
  budget_minutes: Int,
  used_minutes: Int,
  reserved_minutes: Int,
  available_minutes: Int,
}

fn show_balance(caller: Caller, edit tx: Tx, id: Int) -> BalanceView {
  grant = error.found(tx.find<Grant>(access.visible_grants(caller), id))
  now = clock.read(edit tx)
  balance = ledger.balance(edit tx, grant, now)
  BalanceView {
    budget_minutes: balance.budget,
    used_minutes: balance.used,
    reserved_minutes: balance.reserved,
    available_minutes: balance.available(),
  }
}

data Spender is Json, Row { person_id: Int }

fn list_spenders(caller: Caller, edit tx: Tx, id: Int, paging: Paging) -> Page<Spender> {
  grant = error.found(tx.find<Grant>(access.visible_grants(caller), id))
  tx.page<Spender>(access.spenders_of(grant), "person_id", paging.page())
}

fn add_spender(caller: Caller, edit tx: Tx, _: NoBody, id: Int, person_id: Int) {
  spenders = access.spenders_for_holder(access.as_holder(edit tx, caller, id))
  _ = error.found(tx.find<Person>(access.people(), person_id))
  tx.execute("""
    insert into {spenders} (grant_id, person_id) values ({id}, {person_id})
    on conflict (grant_id, person_id) do nothing
    """)
}

fn remove_spender(caller: Caller, edit tx: Tx, _: NoBody, id: Int, person_id: Int) {
  claim if succeeds { bookings.cancel_all returned _ }

  holder = access.as_holder(edit tx, caller, id)
  tx.must_change("delete from {access.spenders_for_holder(holder)} where person_id = {person_id}")
  theirs = access.bookings_for_holder(holder).where("researcher_id = {person_id}")
  bookings.cancel_all(edit tx, theirs)
}
