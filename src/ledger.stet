// Adds up a grant's time from its bookings. No total is stored, so none can drift.
import server/db { Tx }
import server/row
import ./access { Grant }
import ./admission { Balance, Minutes }
import ./minute { Minute }

pub fn balance(edit tx: Tx, grant: Grant, now: Minute) -> Balance {
  Balance { budget: grant.budget_hours * 60, used: 0, reserved: reserved(edit tx, grant, now) }
}

// A booking reserves the part of its slot that's still to come.
fn reserved(edit tx: Tx, grant: Grant, now: Minute) -> Minutes {
  row.required(tx.one<Minutes>("""
    select coalesce(sum(extract(epoch from ends_at - greatest(starts_at, {now})) / 60), 0)::bigint
    from {access.bookings_of_grant(grant)} where canceled_at is null and ends_at > {now}
    """))
}
