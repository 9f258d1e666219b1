// Decides whether a researcher may book a slot on a grant. Whether the slot is free is left to the
// database's `slot_is_free` constraint. It also says how far a grant's budget may be cut.
import ./minute { Minute }

// A total of minutes. The limit is far beyond any real one, and keeps sums of them in range.
pub type Minutes = Int where 0 <= it <= 1 << 56

// A grant's time. `reserved` is the booked time that's still to come.
pub data Balance { budget: Minutes, used: Minutes, reserved: Minutes }

// This is negative once overruns have taken the grant past its budget.
pub fn Balance.available(self) -> Int {
  claim result + @used + @reserved == @budget

  @budget - @used - @reserved
}

// Returns the fewest hours that the budget can be set to. A booking that was accepted stands, so a
// cut has to cover all that the grant has used and reserved, apart from its overruns. If the budget
// is already short of that, it can stay as it is.
pub fn Balance.lowest_hours(self, overrun: Minutes) -> Int {
  claim result >= 0
  claim every hours: Size {
    (hours >= result) == (hours * 60 >= @budget or @used + @reserved <= hours * 60 + overrun)
  }

  within_slots = max(@used + @reserved - overrun, 0)
  min(within_slots, @budget).ceil_div(60)
}

pub data Request { starts_at: Minute, ends_at: Minute, is_spender: Bool, is_certified: Bool }

pub type Refusal = not_a_spender | not_certified | empty_slot | in_the_past | over_budget

pub fn refusal(request: Request, balance: Balance, now: Minute) -> Refusal? {
  spec length = Int(request.ends_at) - Int(request.starts_at)
  claim (result is none)
    == (request.is_spender
      and request.is_certified
      and now <= request.starts_at < request.ends_at
      and balance.used + balance.reserved + length <= balance.budget)

  // A grant with no time left takes no booking, not even one that ends before it starts.
  claim if balance.used + balance.reserved >= balance.budget { result is not none }

  // Someone who may not spend a grant doesn't learn from a refusal what's left of it.
  claim (result is some(:not_a_spender)) == not request.is_spender

  if not request.is_spender { return :not_a_spender }
  if not request.is_certified { return :not_certified }
  if request.ends_at <= request.starts_at { return :empty_slot }
  if request.starts_at < now { return :in_the_past }
  if minute.between(request.starts_at, request.ends_at) > balance.available() {
    return :over_budget
  }

  none
}
