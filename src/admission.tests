const an_hour = Request {
  starts_at: Minute(100),
  ends_at: Minute(160),
  is_spender: true,
  is_certified: true,
}

const an_hour_left = Balance { budget: 180, used: 70, reserved: 50 }

test "a booking may start this minute, and take the grant's last one" {
  expect refusal(an_hour, an_hour_left, Minute(100)) is none
  expect refusal(an_hour, an_hour_left, Minute(101)) == :in_the_past
  expect refusal(an_hour, Balance { ..an_hour_left, used: 71 }, Minute(0)) == :over_budget
  expect refusal(an_hour, Balance { ..an_hour_left, reserved: 51 }, Minute(0)) == :over_budget
}

test "each refusal names its reason" {
  now = Minute(0)
  expect refusal(Request { ..an_hour, is_spender: false }, an_hour_left, now) == :not_a_spender
  expect refusal(Request { ..an_hour, is_certified: false }, an_hour_left, now) == :not_certified
  ends_at = Minute(each(99, 100))
  expect refusal(Request { ..an_hour, ends_at }, an_hour_left, now) == :empty_slot
}

test "the lowest budget covers all but the overruns in whole hours, and is never a raise" {
  balance = Balance { budget: 600, used: 300, reserved: 1 }
  expect [0, 1, 300, 400].map(overrun => balance.lowest_hours(overrun)) == [6, 5, 1, 0]
  expect Balance { ..balance, budget: 120 }.lowest_hours(overrun: 0) == 2
}
