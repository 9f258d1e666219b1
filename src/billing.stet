// Decides which session pays for each minute that an instrument is in use. It's the one that
// checked in first, of those that are there. Nobody can check in outside their own slot, so when
// two are there, the first has run over.
import sql { Row }
import ./minute { Minute }

// A session is there from the minute of its check-in up to, but not including, `until`. That's the
// minute of its check-out, or the present if it's still running.
pub data Session is Row {
  id: Int,
  instrument_id: Int,
  checked_in_at: Minute,
  until: Minute,
  booked_end: Minute,
} where checked_in_at <= until

// A session pays for the minutes from `billed_from` up to its `until`.
pub data Bill { billed_from: Minute, minutes: Size, overrun_minutes: Size }

// `sessions` must have every earlier session that overlaps this one. It may have any others too.
pub fn bill(session: Session, sessions: [Session]) -> Bill {
  claim every at: Minute {
    (result.billed_from <= at < session.until) == pays_for(session, sessions, at)
  }

  claim Int(result.billed_from) == min(handover_to(session, sessions), Int(session.until))
  claim result.minutes == Int(session.until) - Int(result.billed_from)

  // The overrun is those of the billed minutes that are past the booked end.
  claim result.overrun_minutes
    == result.minutes - (Int(session.booked_end) - Int(result.billed_from)).clamp(0, result.minutes)

  // Nobody is billed for longer than they were there, or for an overrun if they left on time.
  claim result.minutes <= Int(session.until) - Int(session.checked_in_at)
  claim if session.until <= session.booked_end { result.overrun_minutes == 0 }

  var handover = session.checked_in_at
  for other in sessions {
    is_earlier = other.checked_in_at < session.checked_in_at
      or (other.checked_in_at == session.checked_in_at and other.id < session.id)
    if is_earlier and other.instrument_id == session.instrument_id {
      handover = max(handover, other.until)
    }
  }

  billed_from = min(handover, session.until)
  overrun_from = min(max(billed_from, session.booked_end), session.until)
  Bill {
    billed_from,
    minutes: minute.between(billed_from, session.until),
    overrun_minutes: minute.between(overrun_from, session.until),
  }
}

// Bills one instrument's sessions in a single pass, since a correction may have thousands to do.
// They have to be in the order that they checked in.
pub fn bill_each(sessions: [Session]) -> List<Bill> {
  require every i in 1..sessions.size {
    sessions[i - 1].instrument_id == sessions[i].instrument_id
      and (sessions[i - 1].checked_in_at, sessions[i - 1].id)
        < (sessions[i].checked_in_at, sessions[i].id)
  }

  claim result.size == sessions.size
  claim every i in 0..sessions.size { result[i] == bill(sessions[i], sessions) }

  // Of the sessions ahead, only the last to leave makes a difference.
  var last_to_leave = sessions.first() else return []
  var bills = List<Bill>()
  for at, session in sessions {
    invariant bills.size == at and every i in 0..at { bills[i] == bill(sessions[i], sessions) }
    invariant any i in 0..max(at, 1) { sessions[i] == last_to_leave }
    invariant every i in 0..at { sessions[i].until <= last_to_leave.until }

    proof stands_in_line(sessions, at)
    bills.push(bill(session, [last_to_leave]))
    if session.until > last_to_leave.until { last_to_leave = session }
  }

  bills
}

// ## What's proved of the rule

pub spec fn is_there(session: Session, at: Minute) -> Bool {
  session.checked_in_at <= at < session.until
}

spec fn is_ahead_of(first: Session, second: Session) -> Bool {
  first.instrument_id == second.instrument_id
    and if first.checked_in_at == second.checked_in_at {
      first.id < second.id
    } else {
      first.checked_in_at < second.checked_in_at
    }
}

pub spec fn pays_for(session: Session, sessions: [Session], at: Minute) -> Bool {
  is_there(session, at)
    and every other in sessions { not (is_ahead_of(other, session) and is_there(other, at)) }
}

// Returns when the last of those ahead of the session left, or its check-in if that's later.
pub spec fn handover_to(session: Session, sessions: [Session]) -> Int {
  claim result >= Int(session.checked_in_at)
  claim every other in sessions {
    if is_ahead_of(other, session) { Int(other.until) <= result }
  }

  claim result == Int(session.checked_in_at)
    or any other in sessions { is_ahead_of(other, session) and Int(other.until) == result }

  last = sessions.last() else return Int(session.checked_in_at)
  so_far = handover_to(session, sessions[..sessions.size - 1])
  if is_ahead_of(last, session) { max(so_far, Int(last.until)) } else { so_far }
}

proof fn stands_in_line(sessions: [Session], at: Int) {
  require 0 <= at < sessions.size
  require every i in 1..sessions.size { is_ahead_of(sessions[i - 1], sessions[i]) }

  claim every i in 0..at { is_ahead_of(sessions[i], sessions[at]) }
  claim every i in at + 1..sessions.size { is_ahead_of(sessions[at], sessions[i]) }
}

pub proof fn no_minute_is_billed_twice(sessions: [Session], a: Session, b: Session, at: Minute) {
  require sessions.has(a) and sessions.has(b)
  require a.id != b.id and a.instrument_id == b.instrument_id

  claim not (pays_for(a, sessions, at) and pays_for(b, sessions, at))
}

pub proof fn no_minute_goes_unbilled(sessions: [Session], session: Session, at: Minute) {
  require sessions.has(session) and is_there(session, at)

  claim any payer in sessions {
    payer.instrument_id == session.instrument_id and pays_for(payer, sessions, at)
  }

  prove pays_for(first_there(sessions, session, at), sessions, at)
}

// Returns whichever of `session` and those ahead of it was the first there.
spec fn first_there(sessions: [Session], session: Session, at: Minute) -> Session {
  claim result == session or sessions.has(result)
  claim result.instrument_id == session.instrument_id
  claim if is_there(session, at) { pays_for(result, sessions, at) }

  last = sessions.last() else return session
  first = first_there(sessions[..sessions.size - 1], session, at)
  if is_ahead_of(last, first) and is_there(last, at) { last } else { first }
}

pub proof fn the_next_person_never_pays_for_an_overrun(
  sessions: [Session],
  late: Session,
  next: Session,
  at: Minute,
) {
  require sessions.has(late) and late.instrument_id == next.instrument_id
  require late.checked_in_at < late.booked_end <= next.checked_in_at
  require is_there(late, at)

  claim not pays_for(next, sessions, at)
}

// So of the sessions that are running on an instrument, only the first has a bill to add up.
pub proof fn nothing_is_billed_behind_one_that_stays(
  sessions: [Session],
  first: Session,
  behind: Session,
) {
  require sessions.has(first) and is_ahead_of(first, behind) and behind.until <= first.until

  claim bill(behind, sessions).minutes == 0 and bill(behind, sessions).overrun_minutes == 0
}

// A bill is saved at check-out, while other sessions may still be running. It's still right once
// they've gone on for longer.
pub proof fn a_bill_stays_right_as_others_go_on(
  session: Session,
  then: [Session],
  later: [Session],
  at: Minute,
) {
  require then.size == later.size
  require every i in 0..then.size {
    later[i] == then[i]
      or (session.until <= then[i].until <= later[i].until
        and later[i] == Session { ..then[i], until: later[i].until })
  }

  claim pays_for(session, then, at) == pays_for(session, later, at)
}
