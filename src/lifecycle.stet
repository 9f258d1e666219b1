// A booking, where it stands at a given time, and what may be done with it then.
import json { Json }
import sql { Row }
import ./minute { Minute }

pub data Booking is Json, Row {
  id: Int,
  researcher_id: Int,
  grant_id: Int,
  instrument_id: Int,
  mode_id: Int,
  starts_at: Minute,
  ends_at: Minute,
  canceled_at: Minute?,
}

pub type Status = booked | canceled | missed
pub Status is Json

// It isn't stored, since a booking is missed just by time passing.
pub fn Booking.status(self, now: Minute) -> Status {
  if @canceled_at is not none { return :canceled }
  if now >= @ends_at { :missed } else { :booked }
}

pub fn Booking.may_cancel(self, now: Minute) -> Bool {
  claim result == (@canceled_at is none and now < @ends_at)

  @status(now) is :booked
}
