fn stay(id: Int, checked_in_at: Int, until: Int, booked_end: Int) -> Session {
  Session {
    id,
    instrument_id: 1,
    checked_in_at: Minute(checked_in_at),
    until: Minute(until),
    booked_end: Minute(booked_end),
  }
}

// Returns each session's (minutes, overrun minutes).
fn bills(sessions: [Session]) -> List<(Int, Int)> {
  sessions.map(session => {
    billed = bill(session, sessions)
    (Int(billed.minutes), Int(billed.overrun_minutes))
  })
}

test "a late check-out pays for the minutes that it shares with the next session" {
  expect bills([stay(1, 0, 70, 60), stay(2, 60, 120, 120)]) == [(70, 10), (50, 0)]
}

test "a session that's wholly inside an overrun pays nothing, even for its own" {
  expect bills([stay(1, 0, 150, 60), stay(2, 60, 130, 120)]) == [(150, 90), (0, 0)]
}

test "when two have run over, the first pays until it leaves, whatever the list's order" {
  expect bills([stay(1, 120, 180, 180), stay(2, 60, 140, 120), stay(3, 0, 130, 60)])
    == [(40, 0), (10, 10), (130, 70)]
}

test "a session on another instrument makes no difference" {
  elsewhere = Session { ..stay(1, 0, 70, 60), instrument_id: 2 }
  expect bills([elsewhere, stay(2, 60, 120, 120)]) == [(70, 10), (60, 0)]
}

test "a session that ends in the minute that it began is free, and hides nobody's time" {
  expect bills([stay(2, 5, 5, 60), stay(1, 5, 60, 60)]) == [(0, 0), (55, 0)]
}

test "one pass gives each session the bill that it gets by itself" (stays: List<(u8, u8, u8)>) {
  var sessions = List<Session>(), arrival = 0
  for id, (gap, length, booked) in stays {
    arrival += gap % 8
    sessions.push(stay(id, arrival, arrival + length % 32, arrival + 1 + booked % 8))
  }

  expect bill_each(sessions) == sessions.map(session => bill(session, sessions))
}
