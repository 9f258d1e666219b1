// A booking, where it stands at a given time, and what may be done with it then.
import json { Json }
import sql { Row }
import ./billing { Bill, Session }
import ./minute { Minute }

pub data Booking is Row {
  id: Int,
  researcher_id: Int,
  grant_id: Int,
  instrument_id: Int,
  mode_id: Int,
  starts_at: Minute,
  ends_at: Minute,
  canceled_at: Minute?,
  checked_in_at: Minute?,
  checked_out_at: Minute?,
  billed_from: Minute?,  // These three are set at check-out.
  billed_minutes: Int?,
  overrun_minutes: Int?,

  // Each correction sets this, and the slot is held until then. It's when the session was really
  // closed, unless a mended clock has had that brought back (see `corrected`).
  closed_at: Minute? = none,
}

pub Booking is Json { skip closed_at }

pub type Status = booked | canceled | missed | in_use | finished
pub Status is Json

// It isn't stored, since a booking is missed just by time passing.
pub fn Booking.status(self, now: Minute) -> Status {
  // history.stet counts a saved bill by this.
  claim (result is :finished) == (@checked_out_at is not none and @canceled_at is none)

  if @canceled_at is not none { return :canceled }
  if @checked_out_at is not none { return :finished }
  if @checked_in_at is not none { return :in_use }
  if now >= @ends_at { :missed } else { :booked }
}

pub spec fn Booking.is_untouched(self) -> Bool {
  @canceled_at is none and @checked_in_at is none and @checked_out_at is none
}

pub fn Booking.may_cancel(self, now: Minute) -> Bool {
  claim result == (@is_untouched() and now < @ends_at)

  @status(now) is :booked
}

// Billing relies on nobody checking in outside their own slot.
pub fn Booking.may_check_in(self, now: Minute) -> Bool {
  claim result == (@is_untouched() and @starts_at <= now < @ends_at)

  @status(now) is :booked and now >= @starts_at
}

// The three ways that a booking can change without a correction. What its bill may be is left to
// billing.stet.
pub spec fn Booking.may_become(self, after: Booking, now: Minute) -> Bool {
  is_canceled = @may_cancel(now) and after == Booking { ..self, canceled_at: now }
  is_checked_in = @may_check_in(now) and after == Booking { ..self, checked_in_at: now }
  is_checked_out = @status(now) is :in_use
    and after == Booking {
      ..self,
      checked_out_at: now,
      billed_from: after.billed_from,
      billed_minutes: after.billed_minutes,
      overrun_minutes: after.overrun_minutes,
    }

  is_canceled or is_checked_in or is_checked_out
}

// It's in use, and its check-in is later than now. That takes a clock that has been mended.
pub fn Booking.is_running_ahead_of_clock(self, now: Minute) -> Bool {
  @status(now) is :in_use and (@checked_in_at else now) > now
}

// Returns the session so far, or none unless it's in use.
pub fn Booking.running_session(self, now: Minute) -> Session? {
  proved require not @is_running_ahead_of_clock(now)

  // A session can always be checked out, and only once.
  claim (result is not none)
    == (@checked_in_at is not none and @checked_out_at is none and @canceled_at is none)

  if @status(now) is not :in_use { return none }
  Session {
    id: @id,
    instrument_id: @instrument_id,
    checked_in_at: try @checked_in_at,
    until: now,
    booked_end: @ends_at,
  }
}

pub fn Booking.with_bill(self, bill: Bill) -> Booking {
  Booking {
    ..self,
    billed_from: bill.billed_from,
    billed_minutes: bill.minutes,
    overrun_minutes: bill.overrun_minutes,
  }
}

// ## Correcting a check-out

// Returns the latest time that the check-out can be corrected to, which is when the session was
// closed. One in use hasn't been, so that's now, or its check-in if a mended clock is behind that.
pub fn Booking.correctable_until(self, now: Minute) -> Minute {
  @closed_at else @checked_out_at else max(now, @checked_in_at else now)
}

pub type CorrectionRefusal = never_started | out_of_range | unchanged

pub fn Booking.correction_refusal(self, to: Minute, now: Minute) -> CorrectionRefusal? {
  claim (result is none)
    == (@checked_in_at is some(at)
      and at <= to <= (@closed_at else @checked_out_at else max(now, at))
      and @checked_out_at != to)

  // Whatever the time is, a session in use can be ended.
  claim if @checked_in_at == to and @checked_out_at is none and @closed_at is none {
    result is none
  }

  checked_in_at = @checked_in_at else return :never_started
  if not checked_in_at <= to <= @correctable_until(now) { return :out_of_range }
  if @checked_out_at == to { :unchanged } else { none }
}

// Its bill is left to rebilling.stet. A close that's later than now came from a wrong clock, and
// would keep the slot taken, so it's brought back as far as the new check-out allows.
pub fn Booking.corrected(self, to: Minute, now: Minute) -> Booking {
  claim result == Booking { ..self, checked_out_at: to, closed_at: result.closed_at }

  // Any other bounds stay as they were, however much later it's corrected again.
  claim every later: Minute {
    if @correctable_until(now) <= now {
      result.correctable_until(later) == @correctable_until(now)
    } else {
      result.correctable_until(later) <= min(@correctable_until(now), max(now, to))
    }
  }

  Booking { ..self, checked_out_at: to, closed_at: min(@correctable_until(now), max(now, to)) }
}
